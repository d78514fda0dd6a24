// A picture of a dish.
import browser
import ../paint/splash { paint_plating }
import ../rules/menu { Listing }

// A picture is this many millimeters across, which takes in the plate and its shadow.
const picture_width = 310.0

pub view Picture(listing: Listing, pixels: F64) {
  var canvas: HTMLCanvasElement? = none
  var is_in_view = false

  fn watch(element: HTMLCanvasElement) {
    @canvas = element
    IntersectionObserver(changes => {
      for change in changes { @is_in_view = change.is_intersecting }
    }).observe(element)
  }

  // A long menu has too many pictures to paint at once. Another tab can add a dish, which moves a
  // different listing into this row.
  task paint {
    run while @is_in_view
    restart on listing

    pen = @canvas?.get_context("2d") else return
    pen.reset_transform()
    pen.clear_rect(0, 0, pixels, pixels)
    pen.scale(pixels / picture_width, pixels / picture_width)
    pen.translate(picture_width / 2.0, picture_width / 2.0 - 4.0)
    paint_plating(pen, listing.plating)
  }

  <canvas
    width={pixels}
    height={pixels}
    role="img"
    aria-label="{listing.plating.dish.title} {listing.garnish()}"
    on.mount={watch(element)}
  ></canvas>
}
