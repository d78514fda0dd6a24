// The critic's side of the page, with a tab for each plate.
import widgets/tabs
import ../game { Showing }
import ../house
import ../rules/phrases { Mood, mood_at }
import ./notebook { Notebook, Secret }
import ./portrait { Portrait }
import ./review_sheet { ReviewSheet }

live plates = List.filled_by(game.sitting.served.size, i => Showing.served(i))
  + [if game.sitting.is_over() { Showing.dream } else { Showing.bench }]

// The critic reacts to the plate that's on show, or else to the latest one.
live reacting_to = match game.showing {
  :served(attempt) => game.sitting.served.get(attempt)
  else => game.sitting.served.last()
}

live mood = @reacting_to.map(plate => mood_at(plate.review.score)) else Mood.unimpressed

pub view DiningRoom() {
  <section class="dining-room light" aria-label="The dining room">
    if house.is_waiting { <p class="waiting">"Laying the table…"</p> } else { <Table/> }
  </section>
}

view Table() {
  critic = game.sitting.critic

  <header>
    <Portrait critic={critic} mood={@mood}/>
    <hgroup>
      <small>"Table {critic.table_number}"</small>
      <h2>{critic.name}</h2>
      <p>"The {critic.manner.name} critic of " <cite>{critic.paper}</cite></p>
    </hgroup>
  </header>
  <tabs.Tabs
    id="plates"
    aria-label="Plates"
    items={@plates}
    selected={game.showing}
    on.select={game.show(value)}
  >
    view label(plate) { <TabLabel plate={plate}/> }
  </tabs.Tabs>
  <tabs.Panel id="plates" class="sheet">
    match game.showing {
      :served(attempt) => <ReviewSheet key={attempt} attempt={attempt}/>
      :bench => <Notebook/>
      :dream => <Secret/>
    }
  </tabs.Panel>
}

view TabLabel(plate: Showing) {
  match plate {
    :bench => "Plate {game.sitting.served.size + 1}"
    :served(attempt) => {
      "Plate {attempt + 1} " <b class="tab-score">"{game.sitting.served[attempt].review.score}"</b>
    }
    :dream => "The secret"
  }
}
