"""Plays the game in a real tab, as site/src/playing.tests does in a page test."""
from chromium import Tab

# The stock plates of site/src/rules/helpers.tests, which earn 25, 76 and 27 at table 8. Each is a
# sauce, and where to tap it, in millimeters from the plate's middle.
PLATE_A = ("balsamic glaze", [(0, -90)])
PLATE_B = ("beetroot purée", [(-100, 0), (100, 0), (0, 99)])
PLATE_C = ("saffron cream", [(-48, 64)])

SAVE_WARNING = "Your changes couldn't be saved on this device."

# JavaScript that reads the page.
PLATE_TABS = "[...document.querySelectorAll('[role=tab]')].map(tab => tab.textContent).join(', ')"
MENU_SCORES = "[...document.querySelectorAll('.menu-card h3 b')].map(b => +b.textContent)"
MENU_NOTES = "[...document.querySelectorAll('.menu-card .aside')].map(p => p.textContent)"


def shows(text):
    return f"document.body.textContent.includes({text!r})"


def open_page(browser, address="/", first=""):
    return Tab(browser, address, ready="document.querySelector('#plate')", first=first)


def open_table(browser, table=8, first=""):
    return open_page(browser, f"/?table={table}", first=first)


def make(tab, plate):
    """Leaves the plate ready to serve."""
    sauce, places = plate
    if tab.run(shows("Plate it again")):
        tab.click("Plate it again")
    tab.until("document.querySelector('#plate.armed')")
    tab.run(f"document.querySelector('[aria-label=\"{sauce}\"]').click()")
    box = tab.run("document.querySelector('#plate').getBoundingClientRect().toJSON()")
    scale = box["height"] / 386  # As in paint/camera.stet.
    for x, y in places:
        for kind in ["mousePressed", "mouseReleased"]:
            tab.call("Input.dispatchMouseEvent", type=kind, button="left",
                     x=box["width"] / 2 + x * scale, y=box["bottom"] + (y - 228) * scale)
    tab.until("!document.querySelector('.serve').disabled")


def serve(tab, *plates):
    for plate in plates:
        make(tab, plate)
        tab.click("Serve")
        tab.until("document.querySelector('#score')")


def start_season(browser, table=8, first=""):
    tab = open_table(browser, table, first=first)
    tab.click("Start a season")
    tab.until(shows("Critic 1 of 5"))
    return tab


def resume(browser):
    tab = open_page(browser)
    tab.until(shows("Table "))
    return tab


def read_menu(tab):
    """Opens the menu, and returns its scores once it has been read."""
    tab.click("Menu")
    tab.until(f"document.querySelector('.menu-card') && !{MENU_NOTES}.join().includes('Reading')")
    return tab.run(MENU_SCORES)
