#!/usr/bin/env python3
"""Watches all that the menu says while a real browser is slow to read what's saved.

    stet build && SITE=site/tmp/site test/real_reading.py
"""
import time

from chromium import NOTES, Tab, run_checks
from cooking import PLATE_A, PLATE_B, serve, start_season

# Holds up the reading of the records whose keys start with `slow`, until `window.is_released`.
HOLD = """slow => {
  const release = async () => {
    window.held = true
    while (!window.is_released) await new Promise(wake => setTimeout(wake, 20))
  }
  const {getAll} = IDBObjectStore.prototype
  IDBObjectStore.prototype.getAll = function (keys) {
    if (keys?.lower == slow) this.transaction.addEventListener('complete', event => {
      event.stopImmediatePropagation()
      release().then(() => this.transaction.dispatchEvent(new Event('complete')))
    }, {capture: true, once: true})
    return getAll.apply(this, arguments)
  }
}"""

WATCH = """window.named = new Set()
  new MutationObserver(() => {
    document.querySelectorAll('.best-season b').forEach(best => named.add(+best.textContent))
  }).observe(document, {subtree: true, childList: true, characterData: true})"""


def watch_menu(browser, slow):
    """Opens the menu at once in a new tab, and returns each best season that it named."""
    tab = Tab(browser, address="/", first=f"({HOLD})({slow!r}); {WATCH}")
    tab.click("Menu")
    tab.until("document.querySelector('.menu-card') && window.held")
    time.sleep(0.3)
    tab.run("window.is_released = true")
    tab.until(f"document.querySelector('.best-season') && !{NOTES}.length")
    time.sleep(0.3)
    named = tab.run("[...named]")
    tab.call("Page.close")
    return named


def cook_season(browser, sittings):
    tab = start_season(browser)
    for i, plates in enumerate(sittings):
        if i > 0:
            tab.click("Next critic")
        serve(tab, *plates)
    tab.click("The verdict")
    tab.click("Leave the verdict")
    tab.await_saves()
    tab.call("Page.close")


def the_menu_names_only_the_best_season(start):
    browser = start()
    cook_season(browser, [[PLATE_A, PLATE_B, PLATE_A]] * 4 + [[PLATE_A] * 3])
    cook_season(browser, [[PLATE_A] * 3] * 5)
    named = watch_menu(browser, "verdicts/")
    assert named == [237], named


run_checks(the_menu_names_only_the_best_season)
