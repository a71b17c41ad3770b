#!/usr/bin/env python3
"""Checks on a phone that a touch which stops a glide does nothing else. A page test has no glides."""
import sys
import time

sys.dont_write_bytecode = True
from support.by_hand import PHONE, browser, css, expect, until

CELLS = css("#cells")

# Notes what the latest touch landed on, and whether something was scrolling then.
WATCH = """
    window.isScrolling = false;
    addEventListener("scroll", () => (isScrolling = true), true);
    addEventListener("scrollend", () => (isScrolling = false), true);
    addEventListener("touchstart", (it) => (window.landed = { on: it.target, isScrolling }), true);
"""


def start_afresh(tab):
    tab.start_afresh()
    tab.ask(WATCH)


def come_to_rest(tab):
    time.sleep(1)
    until(lambda: not tab.ask("isScrolling"), "the glide ends")


def stop_glide(tab, flick, touch, target, what):
    """On a busy machine the touch may be too late or miss, and then this starts again."""
    for _ in range(20):
        start_afresh(tab)
        touch(flick(tab))
        come_to_rest(tab)
        if tab.ask(f"landed.isScrolling && {target}.contains(landed.on)"):
            break
    else:
        sys.exit(f"No glide was caught by {what}.")

    is_unchanged = tab.lost_count() == "8 of 104 notes" and not tab.can_undo()
    expect(is_unchanged, f"the song is unchanged by {what}")


def flick_grid(tab):
    """Returns a point on the grid's top row, which is empty."""
    tab.show(CELLS)
    y = tab.box(CELLS)["y"] + 12
    tab.flick((330, y), -200, 0)
    return 200, y


def flick_page(tab):
    """Returns a point that the grid passes under."""
    tab.ask(f"scrollBy(0, {tab.box(CELLS)['y'] - 760})")
    tab.drawn()
    tab.flick((5, 600), 0, -200)
    return 200, 520


def tap_after(tab, seconds):
    def touch(point):
        time.sleep(seconds)
        tab.tap(point)

    return touch


def expect_tap_to_write(tab, what):
    tab.tap((200, tab.box(CELLS)["y"] + 12))
    until(tab.can_undo, f"a tap writes a note {what}")


def check_taps(tab):
    for seconds in [0.05, 0.1, 0.2]:
        what = f"a tap {seconds} s into the grid's glide"
        stop_glide(tab, flick_grid, tap_after(tab, seconds), CELLS, what)
        expect_tap_to_write(tab, "once the glide has been stopped")

    stop_glide(tab, flick_page, tap_after(tab, 0.05), CELLS, "a tap in the page's glide")


with browser() as tab:
    tab.resize(*PHONE)
    check_taps(tab)
