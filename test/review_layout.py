#!/usr/bin/env python3
"""Tries a review on the built page in windows of many sizes, and with what a page test can't
change: the size of the browser's font.

    stet build && SITE=site/tmp/site test/review_layout.py
"""
import itertools

from chromium import run_checks
from cooking import PLATE_A, PLATE_B, PLATE_C, open_table, serve

# Lists the parts that can't be read. A part can be read if its words stay inside it, and if its
# corners can be seen all at once. One that's larger than the window may show them one at a time.
UNREADABLE = """((selector, may_scroll) => [...document.querySelectorAll(selector)].filter(part => {
  const [page, box] = [document.documentElement, () => part.getBoundingClientRect()]
  const fits = box().width <= page.clientWidth && box().height <= page.clientHeight
  const inset = 3 + parseFloat(getComputedStyle(part).borderRadius) / 2
  const is_seen = ([block, inline]) => {
    if (may_scroll) part.scrollIntoView(fits ? {block: 'nearest', inline: 'nearest'} : {block, inline})
    const x = inline == 'start' ? box().left + inset : box().right - inset
    const y = block == 'start' ? box().top + inset : box().bottom - inset
    return part.contains(document.elementFromPoint(x, y))
  }
  const words = document.createRange()
  words.selectNodeContents(part)
  const {left, right} = words.getBoundingClientRect()
  return left < box().left - 1 || right > box().right + 1
    || ![['start', 'start'], ['start', 'end'], ['end', 'start'], ['end', 'end']].every(is_seen)
}).map(part => part.textContent))"""

ENDING = ".total, #setback, .sheet footer button"


def review_at(browser, table, *plates):
    tab = open_table(browser, table)
    tab.call("Emulation.setEmulatedMedia",
             features=[{"name": "prefers-reduced-motion", "value": "reduce"}])
    serve(tab, *plates)
    tab.until("document.querySelector('#outcome') && document.querySelector('#setback')")
    return tab


def resize(tab, width, height, font):
    tab.call("Page.setFontSizes", fontSizes={"standard": font})
    tab.call("Emulation.setDeviceMetricsOverride",
             width=width, height=height, deviceScaleFactor=1, mobile=False)
    tab.until(f"innerWidth == {width} && innerHeight == {height}"
              f" && getComputedStyle(document.documentElement).fontSize == '{font}px'")


def unreadable_in(tab, windows):
    found = {}
    for window in windows:
        resize(tab, *window)
        if parts := tab.run(f"{UNREADABLE}('#headline, .remark, {ENDING}', true)"):
            found[window] = parts
    return found


def large_text_costs_only_some_scrolling(start):
    tab = review_at(start(), 17, PLATE_A, PLATE_B, PLATE_C)
    resize(tab, 1280, 600, 16)
    assert tab.run(f"{UNREADABLE}('li:first-child .remark, {ENDING}', false)") == []
    found = unreadable_in(tab, [(1280, 600, 20), (1366, 650, 20), (1280, 720, 20)])
    assert not found, found


def a_review_can_be_read_at_any_size(start):
    windows = [
        *itertools.product([320, 375, 844, 1366, 2560], [240, 412, 900], [9, 16, 20, 24, 40, 72]),
        # Room is scarcest where the dining room is beside the kitchen, and short.
        *itertools.product([897, 961, 1120, 1264, 1280], range(480, 720, 16), [16]),
    ]

    # The critic at table 103 has one of the longest names, and a third review has the tallest foot.
    browser = start()
    for table, last_plate in [(17, PLATE_C), (103, PLATE_A)]:
        found = unreadable_in(review_at(browser, table, PLATE_A, PLATE_B, last_plate), windows)
        assert not found, f"{len(found)} of {len(windows)} at table {table}: {found}"


run_checks(large_text_costs_only_some_scrolling, a_review_can_be_read_at_any_size)
