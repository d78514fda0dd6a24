// Sauce for the Critic. The rules are in rules/, the canvas is drawn by paint/, and the rest of the
// page is in views/.
import icons { Icon }
import ./aiming
import ./game
import ./views/dining_room { DiningRoom }
import ./views/menu_card { MenuCard }
import ./views/stage { Stage }
import ./views/station { Station }

view Page() {
  <div class="restaurant" on.keydown.escape={aiming.cancel()}>
    <header class="masthead dark">
      <h1>"Sauce " <em>"for the"</em> " Critic"</h1>
      <button class="ghost" on.click={game.open_menu()}>
        <Icon name={icons.book_open}/>"Menu"
      </button>
    </header>
    <main>
      <section class="kitchen dark" aria-label="The kitchen">
        <Stage/>
        <Station/>
      </section>
      <DiningRoom/>
    </main>
    if game.is_menu_open { <MenuCard/> }
  </div>
}
