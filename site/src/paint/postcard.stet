// A picture of a dish with its review, to send to a friend.
import browser
import ../rules/menu { Listing }
import ../rules/taste { full_score }
import ./kitchen { paint_kitchen }
import ./pen { Pen }
import ./splash { paint_plating }

const width = 1080
const height = 1350
const caption_top = 1010
const serif = `"Iowan Old Style", "Palatino Linotype", Palatino, Georgia, "Liberation Serif", serif`

pub fn postcard_of(listing: Listing) -> HTMLCanvasElement? {
  canvas = document.create_element("canvas")
  canvas.width = width
  canvas.height = height
  pen = try canvas.get_context("2d")
  pen.set_transform(3.2, 0, 0, 3.2, width / 2, 504)
  paint_kitchen(pen)
  paint_plating(pen, listing.plating)

  pen.reset_transform()
  pen.fill_style = "#f8f1e1"
  pen.fill_rect(0, caption_top, width, height - caption_top)
  write(pen, 82, "bold 54px", "#2a2019", listing.plating.dish.title)
  write(pen, 132, "32px", "#6d5d4c", listing.garnish())
  write(pen, 216, "italic bold 50px", "#b3202c", "“{listing.quote}”")
  write(
    pen,
    282,
    "30px",
    "#2a2019",
    "{listing.score}/{full_score} from {listing.critic}  ·  Sauce for the Critic",
  )
  canvas
}

// A line that's too long is squeezed to fit.
fn write(pen: Pen, down: Int, style: Str, color: Str, line: Str) {
  pen.font = "{style} {serif}"
  pen.fill_style = color
  pen.text_align = :center
  pen.fill_text(line, width / 2, caption_top + down, max_width: width - 100)
}
