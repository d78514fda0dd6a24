// Showing a dish to someone else.
import browser
import widgets/toasts
import ./paint/postcard { postcard_of }
import ./rules/menu { Listing }

pub action save_postcard(listing: Listing) {
  skip if running

  if postcard_of(listing) is some(canvas) and await canvas.blob("image/png") is some(picture) {
    Files.download(File([picture], "table-{listing.table_number}.png", type: "image/png"))
  } else {
    toasts.show("This browser couldn't make the picture.", kind: :error)
  }
}

pub action copy_dare(listing: Listing) {
  skip if running

  link = "{window.location.origin}{window.location.pathname}?table={listing.table_number}"
  if await Clipboard.write("{listing.critic} gave my sauce {listing.score}. Do better: {link}") {
    toasts.show("Copied a link that seats {listing.critic}.", kind: :success)
  } else {
    toasts.show("This browser wouldn't copy the link, which is {link}", duration: 0s)
  }
}
