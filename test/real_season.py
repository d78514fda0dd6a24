#!/usr/bin/env python3
"""Tries a season on the built page with what a page test can't: a killed browser, tabs that act at
one instant, and a slow or refusing disk.

    stet build && SITE=site/tmp/site test/real_season.py
"""
import time

from chromium import Tab, run_checks
from cooking import PLATE_A, PLATE_B, PLATES, make, resume, serve, shows, start_season

BEATEN = "document.body.innerText.includes('Another tab served first.')"


def a_season_outlasts_a_killed_browser(start):
    browser = start()
    tab = start_season(browser)
    for plates, listed in [([PLATE_A, PLATE_B], []), ([PLATE_A], [76])]:
        serve(tab, *plates)
        served = tab.run(PLATES)
        time.sleep(1)
        browser.kill()
        browser = start()
        tab = resume(browser)
        assert tab.run(PLATES) == served and tab.run(shows("Critic 1 of 5"))
        assert resume(browser).read_menu() == listed


def of_two_plates_at_one_instant_one_counts(start):
    browser = start()
    tabs = [start_season(browser)]
    serve(tabs[0], PLATE_A)
    tabs.append(resume(browser))
    tabs[1].until(shows("Plate 2"))

    # Plates that are just alike are still two plates. The disk is held until both have been served.
    for plates, count in [([PLATE_A, PLATE_A], "Plate 2 25, Plate 3"), ([PLATE_A, PLATE_B], None)]:
        for tab, plate in zip(tabs, plates):
            tab.run("document.querySelectorAll('.toast button').forEach(button => button.click())")
            tab.until(f"!{BEATEN}")
            make(tab, plate)
        tabs[0].hold_disk()
        for tab in tabs:
            tab.click("Serve")
            tab.until("document.querySelector('#score')")
        tabs[0].run("window.done = true")
        deadline = time.time() + 30
        while not any(beaten := [tab.run(BEATEN) for tab in tabs]):
            assert time.time() < deadline, "neither tab was beaten"
        best = 76 if plates[beaten.index(False)] == PLATE_B else 25
        expected = f"Plate 1 25, {count or f'Plate 2 25, Plate 3 {best}, The secret'}"
        for tab in tabs + [resume(browser)]:
            assert tab.run(PLATES) == expected
        assert [tab.run(BEATEN) for tab in tabs] == beaten

    for tab in tabs + [resume(browser)]:
        assert tab.read_menu() == [best]


def two_seasons_that_start_at_one_instant_become_one(start):
    browser = start()
    tabs = [Tab(browser, address=f"/?table={table}") for table in [8, 10]]
    for tab in tabs:
        tab.until(shows("Start a season"))
    tabs[0].hold_disk()
    for tab in tabs:
        tab.click("Start a season")
        tab.until(shows("Critic 1 of 5"))
    tabs[0].run("window.done = true")
    late = Tab(browser, address="/?table=1")
    late.until(shows("Your season is waiting."))
    critic = resume(browser).run("document.querySelector('h2').textContent")
    for tab in tabs:
        tab.until(f"{shows(critic)} && {shows('Critic 1 of 5')}")


def nobody_is_seated_until_the_season_has_been_read(start):
    browser = start()
    holder = start_season(browser)
    serve(holder, PLATE_A)
    resume(browser).until(shows("Plate 2"))
    holder.hold_disk()
    tab = Tab(browser, address="/")
    assert tab.run(shows("Laying the table")) and not tab.run(shows("Start a season"))
    assert not tab.run("!!document.querySelector('#plate.armed')")
    dared = Tab(browser, address="/?table=10")
    assert dared.run(shows("Table 10")) and not dared.run(shows("Start a season"))
    holder.run("window.done = true")
    tab.until(f"{PLATES} == 'Plate 1 25, Plate 2'")


def a_read_that_fails_once_doesnt_end_the_season(start):
    browser = start()
    tab = start_season(browser)
    resume(browser).until(shows("Critic 1 of 5"))

    # If a blob of one byte couldn't be read either, the page would wait for the browser to recover.
    tab.run("""window.read = Blob.prototype.arrayBuffer
      Blob.prototype.arrayBuffer = function () {
        return this.size > 1 ? Promise.reject(new DOMException('', 'NotReadableError')) : read.call(this)
      }""")
    serve(tab, PLATE_A)
    tab.until(shows("Your changes couldn't be saved on this device."))
    tab.run("Blob.prototype.arrayBuffer = window.read")
    tab.click("Try again")
    resume(browser).until(f"{PLATES} == 'Plate 1 25, Plate 2'")


def a_season_is_played_without_storage_or_without_locks(start):
    browser = start()
    refusal = "IDBFactory.prototype.open = () => { throw new DOMException('', 'SecurityError') }"
    Tab(browser, first=refusal, address="/").until(shows("Table "))
    tab = start_season(browser, first=refusal)
    serve(tab, PLATE_B)
    tab.until(shows("Your changes couldn't be saved on this device."))

    serve(start_season(browser, first="delete Navigator.prototype.locks"), PLATE_A)
    resume(browser).until(f"{PLATES} == 'Plate 1 25, Plate 2'")


run_checks(
    a_season_outlasts_a_killed_browser,
    of_two_plates_at_one_instant_one_counts,
    two_seasons_that_start_at_one_instant_become_one,
    nobody_is_seated_until_the_season_has_been_read,
    a_read_that_fails_once_doesnt_end_the_season,
    a_season_is_played_without_storage_or_without_locks,
)
