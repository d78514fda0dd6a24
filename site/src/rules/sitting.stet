// One critic's visit, in which they're served up to three plates.
import json { Json }
import ./critic { Critic }
import ./plating { Plating }
import ./review { Review, judge }
import ./survey { Survey, survey }
import ./taste { full_score }

pub const plates_per_sitting = 3

// What tells one served plate from another that's just like it. A later one has a higher `time`.
pub data Docket is Json { id: Text, time: Int }

pub data Served { docket: Docket, plating: Plating, survey: Survey, review: Review }

pub type Sitting { pub readonly critic: Critic, pub readonly served: List<Served> }
  claim @served.size <= plates_per_sitting
  // Each plate was measured as it was served, and every one was judged by the same taste.
  claim every plate in @served {
    identical(survey(plate.plating), some(plate.survey))
      and plate.review == judge(@critic.taste, plate.survey.readings())
  }
  // A critic who has had a perfect plate doesn't ask for another.
  claim every i in 0..@served.size - 1 { @served[i].review.score < full_score }
  claim every method { identical(@critic, old @critic) }

pub fn Sitting.new(critic: Critic) -> Sitting {
  claim identical(result.critic, critic) and result.served.is_empty()

  Sitting { critic, served: [] }
}

pub fn Sitting.is_over(self) -> Bool {
  claim result == (@served.size >= 3 or any plate in @served { plate.review.score == 100 })

  @served.size == plates_per_sitting or @served.any(plate => plate.review.score == full_score)
}

// Returns false if the critic has finished, or if there's no sauce on the plate.
pub fn Sitting.serve(edit self, plating: Plating, docket: Docket) -> Bool {
  claim result == (not old @is_over() and survey(plating) is not none)
  claim @served.size == old @served.size + (if result { 1 } else { 0 })
  claim every i in 0..old @served.size { identical(@served[i], (old @served)[i]) }
  claim if result { identical(@served[@served.size - 1].plating, plating) }
  claim if result { @served[@served.size - 1].docket == docket }

  if @is_over() { return false }
  found = survey(plating) else return false
  review = judge(@critic.taste, found.readings())
  @served.push(Served { docket, plating, survey: found, review })
  true
}

// The position of the plate with the highest score. In a tie, that's the earliest.
pub fn Sitting.best(self) -> Int? {
  claim (result is none) == @served.is_empty()
  claim if result is some(best) {
    0 <= best < @served.size and every i, plate in @served {
      plate.review.score < @served[best].review.score
        or (plate.review.score == @served[best].review.score and i >= best)
    }
  }

  top = try @served.map(plate => plate.review.score).max()
  @served.find_where(plate => plate.review.score == top)
}
