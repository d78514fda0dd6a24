#!/usr/bin/env python3
"""Dares a friend in a browser that refuses to copy, which a page test's never does.

    stet build && SITE=site/tmp/site test/dare_link.py
"""
import time

from chromium import run_checks
from cooking import PLATE_A, PLATE_B, PLATE_C, open_table, read_menu, serve

REFUSE_COPYING = """Clipboard.prototype.write = Clipboard.prototype.writeText =
    () => Promise.reject(new DOMException('', 'NotAllowedError'))
  document.execCommand = () => false"""


def a_link_that_cant_be_copied_stays_on_show(start):
    tab = open_table(start(), first=REFUSE_COPYING)
    serve(tab, PLATE_A, PLATE_B, PLATE_C)
    assert read_menu(tab) == [76]
    tab.click("Dare a friend")
    message = f"This browser wouldn't copy the link, which is {tab.run('origin')}/?table=8"
    is_on_show = f"document.querySelector('.toast span')?.innerText == {message!r}"
    tab.until(is_on_show)
    time.sleep(12)
    assert tab.run(is_on_show)


run_checks(a_link_that_cant_be_copied_stays_on_show)
