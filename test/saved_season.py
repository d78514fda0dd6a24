#!/usr/bin/env python3
"""Tries a season on the built page with what a page test can't: a killed browser, tabs that act at
one instant, and a slow or refusing disk.

    stet build && SITE=site/tmp/site test/saved_season.py
"""
import time

from chromium import run_checks
from cooking import (
    PLATE_A, PLATE_B, PLATE_TABS, SAVE_WARNING, make, open_page, open_table, read_menu, resume,
    serve, shows, start_season,
)
from disk import REFUSE_STORAGE, hold_disk, release_disk

BEATEN = "document.body.innerText.includes('Another tab served first.')"


def a_season_outlasts_a_killed_browser(start):
    browser = start()
    tab = start_season(browser)
    for plates, listed in [([PLATE_A, PLATE_B], []), ([PLATE_A], [76])]:
        serve(tab, *plates)
        served = tab.run(PLATE_TABS)
        time.sleep(1)
        browser.kill()
        browser = start()
        tab = resume(browser)
        assert tab.run(PLATE_TABS) == served and tab.run(shows("Critic 1 of 5"))
        assert read_menu(resume(browser)) == listed


def of_two_plates_at_one_instant_one_counts(start):
    browser = start()
    tabs = [start_season(browser)]
    serve(tabs[0], PLATE_A)
    tabs.append(resume(browser))
    tabs[1].until(shows("Plate 2"))

    # Plates that are just alike are still two plates. The disk is held until both have been served.
    for plates, count in [([PLATE_A, PLATE_A], "Plate 2 25, Plate 3"), ([PLATE_A, PLATE_B], None)]:
        for tab, plate in zip(tabs, plates):
            tab.run("document.querySelectorAll('.toast button').forEach(button => button.click())")
            tab.until(f"!{BEATEN}")
            make(tab, plate)
        hold_disk(tabs[0])
        for tab in tabs:
            tab.click("Serve")
            tab.until("document.querySelector('#score')")
        release_disk(tabs[0])
        deadline = time.time() + 30
        while not any(beaten := [tab.run(BEATEN) for tab in tabs]):
            assert time.time() < deadline, "neither tab was beaten"
        best = 76 if plates[beaten.index(False)] == PLATE_B else 25
        expected = f"Plate 1 25, {count or f'Plate 2 25, Plate 3 {best}, The secret'}"
        for tab in tabs + [resume(browser)]:
            assert tab.run(PLATE_TABS) == expected
        assert [tab.run(BEATEN) for tab in tabs] == beaten

    for tab in tabs + [resume(browser)]:
        assert read_menu(tab) == [best]


def two_seasons_that_start_at_one_instant_become_one(start):
    browser = start()
    tabs = [open_table(browser, table) for table in [8, 10]]
    for tab in tabs:
        tab.until(shows("Start a season"))
    hold_disk(tabs[0])
    for tab in tabs:
        tab.click("Start a season")
        tab.until(shows("Critic 1 of 5"))
    release_disk(tabs[0])
    late = open_table(browser, 1)
    late.until(shows("Your season is waiting."))
    critic = resume(browser).run("document.querySelector('h2').textContent")
    for tab in tabs:
        tab.until(f"{shows(critic)} && {shows('Critic 1 of 5')}")


def nobody_is_seated_until_the_season_has_been_read(start):
    browser = start()
    holder = start_season(browser)
    serve(holder, PLATE_A)
    resume(browser).until(shows("Plate 2"))
    hold_disk(holder)
    tab = open_page(browser)
    assert tab.run(shows("Laying the table")) and not tab.run(shows("Start a season"))
    assert not tab.run("!!document.querySelector('#plate.armed')")
    dared = open_table(browser, 10)
    assert dared.run(shows("Table 10")) and not dared.run(shows("Start a season"))
    release_disk(holder)
    tab.until(f"{PLATE_TABS} == 'Plate 1 25, Plate 2'")


def a_read_that_fails_once_doesnt_end_the_season(start):
    browser = start()
    tab = start_season(browser)
    resume(browser).until(shows("Critic 1 of 5"))

    # If a blob of one byte couldn't be read either, the page would wait for the browser to recover.
    tab.run("""window.read = Blob.prototype.arrayBuffer
      Blob.prototype.arrayBuffer = function () {
        return this.size > 1 ? Promise.reject(new DOMException('', 'NotReadableError')) : read.call(this)
      }""")
    serve(tab, PLATE_A)
    tab.until(shows(SAVE_WARNING))
    tab.run("Blob.prototype.arrayBuffer = window.read")
    tab.click("Try again")
    resume(browser).until(f"{PLATE_TABS} == 'Plate 1 25, Plate 2'")


def a_season_is_played_without_storage_or_without_locks(start):
    browser = start()
    open_page(browser, first=REFUSE_STORAGE).until(shows("Table "))
    tab = start_season(browser, first=REFUSE_STORAGE)
    serve(tab, PLATE_B)
    tab.until(shows(SAVE_WARNING))

    serve(start_season(browser, first="delete Navigator.prototype.locks"), PLATE_A)
    resume(browser).until(f"{PLATE_TABS} == 'Plate 1 25, Plate 2'")


run_checks(
    a_season_outlasts_a_killed_browser,
    of_two_plates_at_one_instant_one_counts,
    two_seasons_that_start_at_one_instant_become_one,
    nobody_is_seated_until_the_season_has_been_read,
    a_read_that_fails_once_doesnt_end_the_season,
    a_season_is_played_without_storage_or_without_locks,
)
