#!/usr/bin/env python3
"""Watches all that the menu says while a real browser is slow to read what's saved, or refuses to.

    stet build && SITE=site/tmp/site test/slow_reading.py
"""
import time

from chromium import run_checks
from cooking import (
    MENU_NOTES, PLATE_A, PLATE_B, PLATE_C, open_page, open_table, read_menu, serve, start_season,
)
from disk import (
    REFUSE_VERDICTS, await_saves, copy_file, holding_up, release_reading, remove_records,
)

WATCH = """window.named = new Set(), window.latest = new Set()
  new MutationObserver(() => {
    document.querySelectorAll('.best-season b').forEach(best => named.add(+best.textContent))
    document.querySelectorAll('.newest .garnish').forEach(dish => latest.add(dish.textContent))
  }).observe(document, {subtree: true, childList: true, characterData: true})"""


def watch_menu(browser, slow):
    """Opens the menu at once in a new tab, while `slow` is still being read. Returns each best
    season that it named, and the garnish of each dish that it called the latest."""
    tab = open_page(browser, first=f"{holding_up(slow)}; {WATCH}")
    tab.click("Menu")
    tab.until("document.querySelector('.menu-card') && window.held")
    time.sleep(0.3)
    release_reading(tab)
    tab.until(f"document.querySelector('.best-season') && !{MENU_NOTES}.length")
    time.sleep(0.3)
    seen = tab.run("({best: [...named], latest: [...latest]})")
    await_saves(tab)
    tab.close()
    return seen


def expect_only_the_truth(seen):
    assert seen == {"best": [237], "latest": ["with saffron cream"]}, seen


def cook_season(browser, sittings):
    tab = start_season(browser)
    for i, plates in enumerate(sittings):
        if i > 0:
            tab.click("Next critic")
        serve(tab, *plates)
    tab.click("The verdict")
    tab.click("Leave the verdict")
    await_saves(tab)
    tab.close()


def cook_two_seasons_and_a_dish(browser):
    """The first season makes 237, and the one that's left saved makes 115. The latest dish is from
    neither, and is the only one with saffron cream."""
    cook_season(browser, [[PLATE_A, PLATE_B, PLATE_A]] * 4 + [[PLATE_A] * 3])
    copy_file(browser, "season", "the first season")
    cook_season(browser, [[PLATE_A] * 3] * 5)
    tab = open_table(browser)
    serve(tab, PLATE_C, PLATE_C, PLATE_C)
    await_saves(tab)
    tab.close()


def the_menu_waits_for_slow_verdicts(start):
    expect_only_the_truth(watch_menu(start(), slow="verdicts/"))


def the_menu_waits_for_slow_dishes(start):
    expect_only_the_truth(watch_menu(start(), slow="dishes/"))


def the_menu_waits_for_a_slow_season(start):
    expect_only_the_truth(watch_menu(start(), slow="season"))


def no_best_season_is_named_if_the_verdicts_are_refused(start):
    tab = open_page(start(), first=REFUSE_VERDICTS)
    assert len(read_menu(tab)) == 11
    time.sleep(0.3)
    assert tab.run("document.querySelector('.best-season')?.textContent") is None


def with_no_verdict_written_the_saved_season_is_the_best(start):
    browser = start()
    remove_records(browser, "verdicts")
    seen = watch_menu(browser, slow="season")
    assert seen["best"] == [115], seen


def a_worse_season_isnt_named_while_a_better_one_is_being_read(start):
    # Opening the page writes the verdict of 115. Then the season of 237 is put back without its
    # verdict, as if a crash had kept that from being written.
    browser = start()
    remove_records(browser, "verdicts")
    watch_menu(browser, slow="season")
    copy_file(browser, "the first season", "season")
    expect_only_the_truth(watch_menu(browser, slow="season"))


run_checks(
    the_menu_waits_for_slow_verdicts,
    the_menu_waits_for_slow_dishes,
    the_menu_waits_for_a_slow_season,
    no_best_season_is_named_if_the_verdicts_are_refused,
    with_no_verdict_written_the_saved_season_is_the_best,
    a_worse_season_isnt_named_while_a_better_one_is_being_read,
    prepare=cook_two_seasons_and_a_dish,
)
