// The restaurant's menu, with a picture of each dish.
import browser
import icons { Icon }
import widgets/dialog
import ../game
import ../house
import ../paint/splash { paint_plating }
import ../rules/menu { Listing }
import ../sharing

// A picture is this many millimeters across, which takes in the plate and its shadow.
const picture_width = 310.0

pub view MenuCard() {
  listings = house.menu

  <dialog.Dialog class="menu-card light" aria-label="The menu" on.close={game.close_menu()}>
    <button class="ghost icon close" aria-label="Close" on.click={game.close_menu()}>
      <Icon name={icons.x}/>
    </button>
    <hgroup>
      <p>"Chez Splat"</p>
      <h2>"The Menu"</h2>
    </hgroup>
    if house.is_menu_loading {
      <p class="aside">"Reading the saved dishes…"</p>
    } else if house.is_menu_unavailable {
      <p class="aside">"This browser wouldn't open the saved dishes."</p>
    } else if listings.is_empty() and house.unreadable_count == 0 {
      <p class="aside">"Nothing yet. When a critic has finished, your best plate goes here."</p>
    }
    if house.unreadable_count > 0 {
      <p class="aside">
        "{house.unreadable_count.with_noun("saved dish", "saved dishes")} couldn't be read."
      </p>
    }
    <ul>
      for i, listing in listings key i { <Entry listing={listing} is_newest={i == 0}/> }
    </ul>
    if game.sitting.is_over() {
      <footer>
        <button class="primary" on.click={game.seat_next_critic()}>"Seat the next critic"</button>
      </footer>
    }
  </dialog.Dialog>
}

view Entry(listing: Listing, is_newest: Bool) {
  <li class.newest={is_newest}>
    <Picture listing={listing} pixels={if is_newest { 620.0 } else { 240.0 }}/>
    <div>
      if is_newest { <small class="ribbon">"Chef's latest"</small> }
      <h3><span class="dish">{listing.plating.dish.title}</span><b>"{listing.score}"</b></h3>
      <p class="garnish">{listing.garnish()}</p>
      <blockquote>"“{listing.quote}” " <cite>{listing.critic}</cite></blockquote>
      <div class="row share">
        <button class="link" on.click={sharing.save_postcard(listing)}>
          <Icon name={icons.image_down}/>"Save a picture"
        </button>
        <button class="link" on.click={sharing.copy_dare(listing)}>
          <Icon name={icons.link}/>"Dare a friend"
        </button>
      </div>
    </div>
  </li>
}

view Picture(listing: Listing, pixels: F64) {
  var canvas: HTMLCanvasElement? = none
  var is_in_view = false

  fn watch(element: HTMLCanvasElement) {
    @canvas = element
    IntersectionObserver(changes => {
      for change in changes { @is_in_view = change.is_intersecting }
    }).observe(element)
  }

  // A long menu has too many pictures to paint at once. Another tab can add a dish, which moves a
  // different listing into this row.
  task paint {
    run while @is_in_view
    restart on listing

    pen = @canvas?.get_context("2d") else return
    pen.reset_transform()
    pen.clear_rect(0, 0, pixels, pixels)
    pen.scale(pixels / picture_width, pixels / picture_width)
    pen.translate(picture_width / 2.0, picture_width / 2.0 - 4.0)
    paint_plating(pen, listing.plating)
  }

  <canvas
    width={pixels}
    height={pixels}
    role="img"
    aria-label="{listing.plating.dish.title} {listing.garnish()}"
    on.mount={watch(element)}
  ></canvas>
}
