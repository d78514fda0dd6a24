#!/usr/bin/env python3
"""Times "Next critic" where its search is longest. every_table.stet finds that to be the last one of
the season from table 47061. It needs a machine that isn't busy, so the gate doesn't run it.

    stet build && SITE=site/tmp/site PYTHONPATH=test slow/longest_search.py
"""
import time

from chromium import run_checks
from cooking import PLATE_A, resume, serve, shows, start_season


def time_next_critic(tab, table):
    began = time.time()
    tab.click("Next critic")
    tab.until(shows(f"Table {table}"))
    return time.time() - began


def next_critic_takes_about_a_second_at_most(start):
    for is_reloaded in [False, True]:
        browser = start()
        tab = start_season(browser, table=47061)
        for table in [47071, 47074, 47116, 47353]:
            serve(tab, PLATE_A, PLATE_A, PLATE_A)
            if is_reloaded and table == 47353:  # The search has no head start.
                time.sleep(1)
                tab.close()
                tab = resume(browser)
            seconds = time_next_critic(tab, table)
        print(f"It took {seconds:.2f} s {'straight after a reload' if is_reloaded else 'in play'}.")
        assert seconds < (1.2 if is_reloaded else 0.3)
        tab.click("Give up the season")
        tab.click("Give up")
        time.sleep(1)
        browser.kill()


run_checks(next_critic_takes_about_a_second_at_most)
