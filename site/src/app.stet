// Sauce for the Critic. The rules are in rules/, the canvas is drawn by paint/, and the rest of the
// page is in views/.
import icons { Icon }
import widgets/dialog
import widgets/shortcuts
import widgets/toasts
import widgets/tooltips
import ./aiming
import ./game
import ./house
import ./menu/dishes
import ./menu/verdicts
import ./rules/evening { Evening, MenuBook }
import ./rules/menu { SavedDish, dish_for }
import ./rules/old_menu { left_to_move, with_ids }
import ./rules/saved_season { season_from }
import ./rules/season { Season }
import ./rules/sitting { Sitting }
import ./saving
import ./sound
import ./views/dining_room { DiningRoom }
import ./views/help { Help }
import ./views/menu_card { MenuCard }
import ./views/season_bar { SeasonBar }
import ./views/stage { Stage }
import ./views/station { Station }
import ./views/verdict_card { VerdictCard }

// The page begins one evening, and only that seats a critic or serves one. So whatever is pressed,
// a critic stays until they've finished.
claim never uses Evening.new except [house.evening]
claim never uses Sitting.new except [Evening.new, Evening.seat, Season.new, Season.seat]
claim never uses Sitting.serve except [Evening.serve, season_from]
claim never uses Season.new except [Evening.start_season, season_from]

// The plate that's served is the whole of the one on show, with no sauce still in the air.
claim never uses Evening.serve except [house.serve]

claim before house.serve(plating) {
  game.showing == :bench and game.bench.flying.is_empty() and identical(plating, game.landed)
}

// A season ends only on a yes to giving up, or by leaving its verdict.
claim before house.give_up(_) { dialog.confirm returned true }
claim never uses Evening.end_season except [house.give_up, house.close_season]

// A dish comes only from the end of a sitting, or from the old page's menu.
claim never uses MenuBook.add except [Evening.serve]

claim never uses MenuBook.add_season except [
  Evening.mark_saved,
  Evening.catch_up,
  Evening.end_season,
]

claim never uses SavedDish.new except [dish_for, with_ids, left_to_move]

// A verdict is written only along with its season's dishes.
claim never uses verdicts.write_if_best except [dishes.write_season]

// Storage's texts have no lock, and a killed browser forgets the latest. So no dish goes there.
claim never uses Storage.set except [sound.toggle, Storage.set_file, saving.take_turn_to_save]

with MenuBook = dishes.BrowserMenu {}

view Page() {
  var listener = shortcuts.Listener()

  <div
    class="restaurant"
    on.keydown={
      if event.key == "Escape" { aiming.cancel() }
      if @listener.press(event, help.commands) is some(shortcut) { help.run(shortcut) }
    }
  >
    <Masthead/>
    <main>
      <section class="kitchen dark" aria-label="The kitchen">
        <Stage/>
        <Station/>
      </section>
      <DiningRoom/>
    </main>
    if game.is_menu_open { <MenuCard/> }
    if game.verdict_on_show is some(verdict) { <VerdictCard verdict={verdict}/> }
    if help.is_open { <Help/> }
    <dialog.ConfirmDialog/>
    <toasts.ToastList class={if game.is_menu_open { "" } else { "over-kitchen" }}/>
    <tooltips.Tooltips/>
  </div>
}

view Masthead() {
  <header class="masthead dark">
    <h1>"Sauce " <em>"for the"</em> " Critic"</h1>
    <SeasonBar/>
    <button class="ghost" on.click={game.open_menu()}><Icon name={icons.book_open}/>"Menu"</button>
    <button
      class="ghost icon"
      aria-label="Sound"
      data-tip="Sound"
      aria-pressed={sound.is_on.value}
      on.click={sound.toggle()}
    >
      <Icon name={if sound.is_on.value { icons.volume_2 } else { icons.volume_x }}/>
    </button>
    <button
      class="ghost icon"
      aria-label="How to play"
      data-tip="How to play"
      on.click={help.open()}
    >
      <Icon name={icons.circle_question_mark}/>
    </button>
  </header>
}
