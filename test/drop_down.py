#!/usr/bin/env python3
"""Checks that a double click in a drop-down list doesn't edit the grid that the list was covering.

The list is a window of the browser's own, which a test's mouse can't reach. So Enter stands in for
the first half, which looks the same to the page.
"""
import sys
import time

sys.dont_write_bytecode = True
from support.chromium import browser
from support.tab import css, expect, labeled, until


def pick_key(tab, rows_down):
    """Returns a time just before the list closed."""
    tab.start_afresh((1440, 950))
    is_open = lambda: tab.ask(labeled("Key") + '.matches(":open")')
    tab.click(tab.middle(labeled("Key")))
    until(is_open, "the list opens")
    for _ in range(rows_down):
        tab.press("ArrowDown", 40)
    closed_at = time.time()
    tab.press("Enter", 13)
    until(lambda: not is_open(), "the list closes")
    return closed_at


with browser() as tab:
    for rows_down in [0, 1]:
        closed_at = pick_key(tab, rows_down)
        under_list = tab.middle(labeled("Key"))[0], tab.box(css("#cells"))["y"] + 10
        tab.click(under_list, at=closed_at + 0.2)
        tab.drawn()
        expect(tab.undo_all() == rows_down, "the second half writes no note")

    closed_at = pick_key(tab, 1)
    tab.move_mouse(under_list)
    tab.click(tab.middle(labeled("Duplicate")), at=closed_at + 0.2)
    until(lambda: tab.has(labeled("Bar 5")), "a quick click somewhere else counts")
