"""Playing a season in a real tab."""
from chromium import Tab

PLATE_A = ("balsamic glaze", [(0, -90)])
PLATE_B = ("beetroot purée", [(-100, 0), (100, 0), (0, 99)])
PLATE_C = ("saffron cream", [(-48, 64)])

PLATES = "[...document.querySelectorAll('[role=tab]')].map(tab => tab.textContent).join(', ')"


def shows(text):
    return f"document.body.textContent.includes({text!r})"


def make(tab, plate):
    sauce, places = plate
    if tab.run(shows("Plate it again")):
        tab.click("Plate it again")
    tab.until("document.querySelector('#plate.armed')")
    tab.run(f"document.querySelector('[aria-label=\"{sauce}\"]').click()")
    box = tab.run("document.querySelector('#plate').getBoundingClientRect().toJSON()")
    scale = box["height"] / 386  # As in paint/camera.stet.
    for x, y in places:
        for kind in ["mousePressed", "mouseReleased"]:
            tab.call("Input.dispatchMouseEvent", type=kind, button="left",
                     x=box["width"] / 2 + x * scale, y=box["bottom"] + (y - 228) * scale)
    tab.until("!document.querySelector('.serve').disabled")


def serve(tab, *plates):
    for plate in plates:
        make(tab, plate)
        tab.click("Serve")
        tab.until("document.querySelector('#score')")


def start_season(browser, table=8, first=""):
    tab = Tab(browser, first=first, address=f"/?table={table}")
    tab.click("Start a season")
    tab.until(shows("Critic 1 of 5"))
    return tab


def resume(browser):
    tab = Tab(browser, address="/")
    tab.until(shows("Table "))
    return tab
