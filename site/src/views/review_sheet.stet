// The review of one plate.
import ../game
import ../rules/setback { setback_on }
import ../rules/taste { full_score }
import ../rules/write_up { Remark, write_up }
import ./next_step { NextStep }

pub view ReviewSheet(attempt: Size) {
  plate = game.sitting.served.get(attempt) else return
  words = write_up(game.sitting.critic, plate, attempt)

  <article>
    <h3 id="headline" tabindex="-1">"“{words.headline}”"</h3>
    <ol>
      for remark in words.remarks key remark.mark.aspect { <RemarkRow remark={remark}/> }
    </ol>
    <p class="total">
      <span id="sum">"{plate.review.marks.map(mark => "{mark.points}").join(" + ")} ="</span>
      <span><strong id="score">"{plate.review.score}"</strong> <small>"/{full_score}"</small></span>
    </p>
    // This comes after the remarks, so that the largest fault is still mentioned first.
    if setback_on(game.sitting, attempt) is some(setback) {
      <p id="setback">{setback.describe()}</p>
    }
    <NextStep closing={words.closing}/>
  </article>
}

view RemarkRow(remark: Remark) {
  mark = remark.mark

  <li class.complaint={mark.is_complaint()}>
    <button
      class="plain remark"
      aria-pressed={game.pointed_at == mark.aspect}
      on.click={
        game.toggle_pointing(mark.aspect)
        Window.scroll_into_view("plate")
      }
    >
      <span class="aspect">{mark.aspect.label}</span>
      <span class="mark"><b class="points">"{mark.points}"</b> <small>"/{mark.worth}"</small></span>
      <span class="words">
        <b class="finding">{remark.finding}</b>
        " {remark.barb} "
        if remark.order is some(order) { <em class="order">{order}</em> }
      </span>
    </button>
  </li>
}
