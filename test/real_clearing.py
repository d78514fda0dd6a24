#!/usr/bin/env python3
"""Has a real browser clear the site's data under a tab that's playing, which a page test can't.

    stet build && SITE=site/tmp/site test/real_clearing.py
"""
import time

from chromium import Tab, run_checks
from cooking import PLATE_A, PLATE_B, PLATES, resume, serve, shows, start_season


def a_season_outlasts_the_clearing_of_the_sites_data(start):
    browser = start()
    tab = start_season(browser)
    serve(tab, PLATE_A, PLATE_B, PLATE_A)
    tab.click("Next critic")
    serve(tab, PLATE_A)
    tab.clear_site_data()
    serve(tab, PLATE_B)
    assert tab.run(shows("Critic 2 of 5"))
    tab.await_saves()
    for either in [tab, resume(browser)]:
        assert either.run(shows("Critic 2 of 5")) and either.run(shows("Total 76"))
        assert either.run(PLATES) == "Plate 1 2, Plate 2 29, Plate 3"
        assert either.read_menu() == [76]


def a_tab_where_the_season_is_waiting_saves_it_again(start):
    browser = start()
    tab = start_season(browser)
    serve(tab, PLATE_A, PLATE_B)
    tab.await_saves()
    tab.call("Page.close")
    dared = Tab(browser, address="/?table=10")
    dared.until(shows("Your season is waiting."))
    dared.clear_site_data()
    serve(dared, PLATE_A)
    assert dared.run(PLATES) == "Plate 1 62, Plate 2"

    # This tab asks before it's left in any case, so a second one shows when the season is back.
    Tab(browser, address="/?table=10").until(shows("Your season is waiting."))
    assert resume(browser).run(PLATES) == "Plate 1 25, Plate 2 76, Plate 3"


def a_season_that_was_given_up_stays_cleared(start):
    browser = start()
    tab = start_season(browser)
    serve(tab, PLATE_A, PLATE_B, PLATE_A)
    tab.click("Next critic")
    tab.click("Give up the season")
    tab.click("Give up")
    tab.clear_site_data()
    serve(tab, PLATE_B)
    time.sleep(1)
    for either in [tab, resume(browser)]:
        assert either.run("document.querySelectorAll('.season-bar p').length") == 0
        assert either.read_menu() == []


run_checks(
    a_season_outlasts_the_clearing_of_the_sites_data,
    a_tab_where_the_season_is_waiting_saves_it_again,
    a_season_that_was_given_up_stays_cleared,
)
