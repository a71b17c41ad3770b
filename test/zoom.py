#!/usr/bin/env python3
"""Checks that the grid follows the playhead when the browser is zoomed, which no page test can do."""
import sys
import time

sys.dont_write_bytecode = True
from support.chromium import browser
from support.tab import css, expect, labeled, until

SCROLLER = css("#scroller")
SLICES_PER_BAR = 96


def start_playing(tab, width, bars):
    tab.resize(width, 950)
    tab.visit()
    for _ in range(bars - 4):
        tab.activate(labeled("Duplicate"))
    tab.activate(labeled("Steamroll it"))


def play_from(tab, bar):
    roller = labeled("Roller position")
    tab.ask(f"{roller}.value = {(bar - 1) * SLICES_PER_BAR}")
    tab.ask(f'{roller}.dispatchEvent(new Event("input", {{ bubbles: true }}))')


def scrolled(tab):
    return tab.ask(SCROLLER + ".scrollLeft")


def shows_playhead(tab):
    playhead = tab.box(css(".playhead"))
    return tab.box(css(".names"))["right"] <= playhead["right"] <= tab.box(SCROLLER)["right"]


def expect_a_lap(tab, bars, what):
    play_from(tab, bars)
    until(lambda: scrolled(tab) > 0 and shows_playhead(tab), f"the grid follows to the end {what}")
    tab.drawn()
    play_from(tab, 1)
    until(lambda: scrolled(tab) == 0 and shows_playhead(tab), f"the grid goes back to bar 1 {what}")


def expect_to_stay_put(tab, bars):
    x, y = tab.middle(SCROLLER)
    tab.call("Input.dispatchMouseEvent", type="mouseWheel", x=x, y=y, deltaX=20, deltaY=0)
    until(lambda: scrolled(tab) > 0, "the wheel scrolls the grid")
    tab.drawn()
    play_from(tab, bars)
    time.sleep(0.5)
    expect(scrolled(tab) < 100, "the grid stays put once it's been scrolled by hand")


for zoom, width, bars in [(0.9, 1920, 7), (0.9, 1475, 6), (0.8, 1076, 5)]:
    with browser(zoom=zoom) as tab:
        start_playing(tab, width, bars)
        for lap in [1, 2]:
            expect_a_lap(tab, bars, f"after lap {lap}, at {zoom:.0%} and {width} pixels")
        expect_to_stay_put(tab, bars)

# How the grid's end is rounded depends on all three, and on each pixel of the width.
for zoom, bars in [(0.25, 5), (0.5, 16), (2 / 3, 6), (0.75, 7), (1.1, 9), (1.25, 5), (1.75, 8)]:
    with browser(zoom=zoom) as tab:
        narrowest = round(1150 * zoom)
        start_playing(tab, narrowest, bars)
        for width in range(narrowest, narrowest + 10):
            tab.resize(width, 950)
            expect_a_lap(tab, bars, f"with {bars} bars, at {zoom:.0%} and {width} pixels")
