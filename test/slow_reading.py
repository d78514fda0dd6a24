#!/usr/bin/env python3
"""Watches all that the menu says while a real browser is slow to read what's saved.

    stet build && SITE=site/tmp/site test/slow_reading.py
"""
import time

from chromium import Tab, run_checks
from cooking import (
    MENU_NOTES, PLATE_A, PLATE_B, PLATE_C, open_page, open_table, read_menu, serve, start_season,
)
from disk import await_saves

# Holds up the reading of the season, or of the records under `slow`, until `window.is_released`.
HOLD = """slow => {
  const release = async () => {
    window.held = true
    while (!window.is_released) await new Promise(wake => setTimeout(wake, 20))
  }
  const [{arrayBuffer}, {getAll}] = [Blob.prototype, IDBObjectStore.prototype]
  if (slow == 'season') Blob.prototype.arrayBuffer = function () {
    return release().then(() => arrayBuffer.call(this))
  }
  IDBObjectStore.prototype.getAll = function (keys) {
    if (keys?.lower == slow) this.transaction.addEventListener('complete', event => {
      event.stopImmediatePropagation()
      release().then(() => this.transaction.dispatchEvent(new Event('complete')))
    }, {capture: true, once: true})
    return getAll.apply(this, arguments)
  }
}"""

REFUSE_VERDICTS = """const {getAll} = IDBObjectStore.prototype
  IDBObjectStore.prototype.getAll = function (keys) {
    if (keys?.lower == 'verdicts/') throw new DOMException('', 'SecurityError')
    return getAll.apply(this, arguments)
  }"""

WATCH = """window.named = new Set(), window.latest = new Set()
  new MutationObserver(() => {
    document.querySelectorAll('.best-season b').forEach(best => named.add(+best.textContent))
    document.querySelectorAll('.newest .garnish').forEach(dish => latest.add(dish.textContent))
  }).observe(document, {subtree: true, childList: true, characterData: true})"""


def watch_menu(browser, slow):
    """Opens the menu at once in a new tab. Returns each best season that it named, and the garnish
    of each dish that it called the latest."""
    tab = open_page(browser, first=f"({HOLD})({slow!r}); {WATCH}")
    tab.click("Menu")
    tab.until("document.querySelector('.menu-card') && window.held")
    time.sleep(0.3)
    tab.run("window.is_released = true")
    tab.until(f"document.querySelector('.best-season') && !{MENU_NOTES}.length")
    time.sleep(0.3)
    seen = tab.run("[[...named], [...latest]]")
    tab.close()
    return seen


def change_files(browser, code):
    """Runs JavaScript on `files`, the page's store, from a tab that isn't running the page."""
    tab = Tab(browser, "/licenses.txt", ready="location.pathname == '/licenses.txt'")
    tab.run("""indexedDB.databases().then(([{name}]) =>
      indexedDB.open(name).onsuccess = ({target: {result: db}}) => {
        const files = db.transaction('files', 'readwrite').objectStore('files')
        files.transaction.oncomplete = () => { db.close(); window.done = true }
        %s
      })""" % code)
    tab.until("window.done")
    tab.close()


def copying(source, target):
    return f"files.get({source!r}).onsuccess = e => files.put({{...e.target.result, key: {target!r}}})"


def cook_season(browser, sittings):
    tab = start_season(browser)
    for i, plates in enumerate(sittings):
        if i > 0:
            tab.click("Next critic")
        serve(tab, *plates)
    tab.click("The verdict")
    tab.click("Leave the verdict")
    await_saves(tab)
    tab.close()


def the_menu_names_only_what_it_knows(start):
    browser = start()
    cook_season(browser, [[PLATE_A, PLATE_B, PLATE_A]] * 4 + [[PLATE_A] * 3])
    change_files(browser, copying("season", "the first season"))
    cook_season(browser, [[PLATE_A] * 3] * 5)

    # The latest dish is now from neither season.
    tab = open_table(browser)
    serve(tab, PLATE_C, PLATE_C, PLATE_C)
    await_saves(tab)
    tab.close()

    slow_parts = ["verdicts/", "dishes/", "season"]
    seen = {slow: watch_menu(browser, slow) for slow in slow_parts}

    tab = open_page(browser, first=REFUSE_VERDICTS)
    assert len(read_menu(tab)) == 11
    time.sleep(0.3)
    if_refused = tab.run("document.querySelector('.best-season')?.textContent")
    tab.close()

    # Now 115 is the only verdict that's written, as if a crash had kept back the saved season's 237.
    change_files(browser, "files.delete(IDBKeyRange.bound('verdicts/', 'verdicts0'))")
    assert watch_menu(browser, "season")[0] == [115]
    change_files(browser, copying("the first season", "season"))
    seen["season, after a crash"] = watch_menu(browser, "season")

    assert all(it == [[237], ["with saffron cream"]] for it in seen.values()), (seen, if_refused)
    assert if_refused is None


run_checks(the_menu_names_only_what_it_knows)
