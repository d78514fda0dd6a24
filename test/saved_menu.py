#!/usr/bin/env python3
"""Tries the menu on the built page with what a page test can't: a killed browser, tabs that save at
one instant, a slow or refusing disk, and the real time that a long menu takes.

    stet build && SITE=site/tmp/site test/saved_menu.py
"""
import json, math, random, time

from chromium import run_checks
from cooking import (
    MENU_NOTES, MENU_SCORES, PLATE_A, SAVE_WARNING, make, open_table, read_menu, serve,
)
from disk import REFUSE_STORAGE, hold_disk, release_disk


def old_menu(scores):
    """JavaScript that saves, as the old page did, dishes of six spoonfuls that broke into drops."""
    def splash(sauce):
        start = random.uniform(0, math.tau)
        dabs = [{"at": {"x": random.gauss(95, 5) * math.cos(start + i / 40),
                        "y": random.gauss(95, 5) * math.sin(start + i / 40)},
                 "radius": random.uniform(1.2, 5)} for i in range(72)]
        return {"sauce": sauce, "strokes": [{"dabs": dabs[i:i + 3]} for i in range(0, 72, 3)]}

    listings = [{"plating": {"dish": "beef", "splashes": [splash(s) for s in ["basil", "chili"] * 3]},
                 "score": score, "table_number": 8, "critic": "Noor Pith", "quote": "Incorrect."}
                for score in scores]
    text = json.dumps({"listings": listings}, separators=(",", ":"))
    return f"localStorage.setItem('menu', {json.dumps(text)})"


def await_move(browser, count):
    """Takes the old menu away, and returns a tab that shows `count` dishes without it."""
    tab = open_table(browser, first="localStorage.clear()")
    read_menu(tab)
    tab.until(f"{MENU_SCORES}.length == {count}")
    return tab


def a_dish_outlasts_a_killed_browser(start):
    browser = start()
    tab = open_table(browser)
    serve(tab, PLATE_A, PLATE_A, PLATE_A)
    tab.until("document.querySelector('#outcome')")
    time.sleep(1)
    browser.kill()
    assert read_menu(open_table(start())) == [25]


def tabs_that_finish_at_one_instant_each_keep_their_dish(start):
    browser = start()
    tabs = [open_table(browser, first=old_menu([90, 70])), open_table(browser)]
    for tab in tabs:
        serve(tab, PLATE_A, PLATE_A)
        make(tab, PLATE_A)
    instant = time.time() + 0.5
    for tab in tabs:
        tab.click("Serve", at=instant)
    for tab in tabs:
        tab.click("See the menu")
        tab.until(f"{MENU_SCORES}.length == 4")
    assert read_menu(open_table(browser)) == tabs[0].run(MENU_SCORES) == tabs[1].run(MENU_SCORES)


def the_menu_isnt_called_empty_while_its_being_read(start):
    browser = start()
    assert read_menu(open_table(browser, first=old_menu([90]))) == [90]

    holder = await_move(browser, 1)
    hold_disk(holder)
    tab = open_table(browser)
    tab.click("Menu")
    tab.until("document.querySelector('.menu-card')")
    assert tab.run(MENU_NOTES) == ["Reading the saved dishes…"]
    release_disk(holder)
    tab.until(f"{MENU_SCORES}.join() == '90' && {MENU_NOTES}.length == 0")


def a_browser_that_refuses_the_records_still_shows_what_it_can(start):
    tab = open_table(start(), first=f"{REFUSE_STORAGE}; {old_menu([90, 70])}")
    serve(tab, PLATE_A, PLATE_A, PLATE_A)
    tab.until(f"document.body.innerText.includes({SAVE_WARNING!r})")
    assert read_menu(tab) == [25, 90, 70]
    assert tab.run(MENU_NOTES) == ["This browser wouldn't open the saved dishes."]


def a_menu_of_200_opens(start):
    browser = start()
    for half in range(2):  # Local storage has room for only about 140.
        tab = open_table(browser, first=old_menu(range(100)))
        assert len(read_menu(tab)) == 100 * (half + 1)
        witness = await_move(browser, 100 * (half + 1))
        for finished in [tab, witness]:
            finished.close()

    began = time.time()
    tab = open_table(browser)
    assert len(read_menu(tab)) == 200
    tab.until("""document.querySelector('.newest canvas').getContext('2d')
      .getImageData(310, 310, 1, 1).data[3]""")
    seconds = time.time() - began
    print(f"From a new tab to a menu of 200 with its first picture took {seconds:.2f} s.")


random.seed(1)
run_checks(
    a_dish_outlasts_a_killed_browser,
    tabs_that_finish_at_one_instant_each_keep_their_dish,
    the_menu_isnt_called_empty_while_its_being_read,
    a_browser_that_refuses_the_records_still_shows_what_it_can,
    a_menu_of_200_opens,
)
