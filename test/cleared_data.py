#!/usr/bin/env python3
"""Has a real browser clear the site's data under a tab that's playing, which a page test can't.

    stet build && SITE=site/tmp/site test/cleared_data.py
"""
import time

from chromium import run_checks
from cooking import (
    PLATE_A, PLATE_B, PLATE_TABS, open_table, read_menu, resume, serve, shows, start_season,
)
from disk import await_saves, clear_site_data


def a_season_outlasts_the_clearing_of_the_sites_data(start):
    browser = start()
    tab = start_season(browser)
    serve(tab, PLATE_A, PLATE_B, PLATE_A)
    tab.click("Next critic")
    serve(tab, PLATE_A)
    clear_site_data(tab)
    serve(tab, PLATE_B)
    assert tab.run(shows("Critic 2 of 5"))
    await_saves(tab)
    for either in [tab, resume(browser)]:
        assert either.run(shows("Critic 2 of 5")) and either.run(shows("Total 76"))
        assert either.run(PLATE_TABS) == "Plate 1 2, Plate 2 29, Plate 3"
        assert read_menu(either) == [76]


def a_tab_where_the_season_is_waiting_saves_it_again(start):
    browser = start()
    tab = start_season(browser)
    serve(tab, PLATE_A, PLATE_B)
    await_saves(tab)
    tab.close()
    dared = open_table(browser, 10)
    dared.until(shows("Your season is waiting."))
    clear_site_data(dared)
    serve(dared, PLATE_A)
    assert dared.run(PLATE_TABS) == "Plate 1 62, Plate 2"

    # This tab asks before it's left in any case, so a second one shows when the season is back.
    open_table(browser, 10).until(shows("Your season is waiting."))
    assert resume(browser).run(PLATE_TABS) == "Plate 1 25, Plate 2 76, Plate 3"


def a_season_that_was_given_up_stays_cleared(start):
    browser = start()
    tab = start_season(browser)
    serve(tab, PLATE_A, PLATE_B, PLATE_A)
    tab.click("Next critic")
    tab.click("Give up the season")
    tab.click("Give up")
    clear_site_data(tab)
    serve(tab, PLATE_B)
    time.sleep(1)
    for either in [tab, resume(browser)]:
        assert either.run("document.querySelectorAll('.season-bar p').length") == 0
        assert read_menu(either) == []


run_checks(
    a_season_outlasts_the_clearing_of_the_sites_data,
    a_tab_where_the_season_is_waiting_saves_it_again,
    a_season_that_was_given_up_stays_cleared,
)
