#!/usr/bin/env python3
"""Checks on a phone that scrolling, or stopping a glide, never changes the song.

A page test has no glides, and its page is never too busy to keep up with a finger.
"""
import sys
import time

sys.dont_write_bytecode = True
from support.chromium import browser
from support.tab import PHONE, css, expect, labeled, line, until

CELLS, LIST = css("#cells"), css(".lost ul")

# One of each kind of thing that changes the song.
TARGETS = {
    "a note": css(".note"),
    "a slider": labeled("Drums priority"),
    "a button": labeled("Duplicate"),
    "a switch": labeled("Flicker through chords"),
}

# Notes whether the latest touch landed on the target while something was scrolling.
WATCH = """
    window.isScrolling = window.isCaught = false;
    addEventListener("scroll", () => (isScrolling = true), true);
    addEventListener("scrollend", () => (isScrolling = false), true);
    addEventListener("touchstart", (it) => (isCaught = isScrolling && %s.contains(it.target)), true);
"""
STALL = "for (const end = Date.now() + 400; Date.now() < end; );"


def start_afresh(tab, target, tune=None):
    tab.start_afresh(PHONE)
    if tune:
        tab.choose_tune(tune)
        until(tab.can_undo, f"{tune} opens")
    tab.ask(WATCH % target)


def come_to_rest(tab):
    time.sleep(0.2)
    until(lambda: not tab.ask("isScrolling"), "the glide ends")
    tab.drawn()


def stop_glide(tab, flick, touch, target, what, tune=None):
    """On a busy machine the touch may be too late or miss, and then this starts again."""
    for _ in range(20):
        start_afresh(tab, target, tune)
        before = tab.lost_count(), int(tab.can_undo())
        touch(flick(tab))
        come_to_rest(tab)
        if tab.ask("isCaught"):
            break
    else:
        sys.exit(f"No glide was caught by {what}.")

    expect((tab.lost_count(), tab.undo_all()) == before, f"the song is unchanged by {what}")


def top_row(tab):
    """Shows the grid, and returns the height of a row that's empty."""
    tab.show(CELLS)
    return tab.box(CELLS)["y"] + 12


def flick_grid(tab):
    y = top_row(tab)
    tab.flick((330, y), -200, 0)
    return 200, y


def flick_page(tab):
    """Returns a point that the grid passes under."""
    tab.ask(f"scrollBy(0, {tab.box(CELLS)['y'] - 760})")
    tab.drawn()
    tab.flick((5, 600), 0, -200)
    return 200, 520


def tap_after(tab, seconds):
    def touch(point):
        time.sleep(seconds)
        tab.tap(point)

    return touch


def check_taps(tab):
    for seconds in [0.05, 0.1, 0.2]:
        what = f"a tap {seconds} s into the grid's glide"
        stop_glide(tab, flick_grid, tap_after(tab, seconds), CELLS, what)
        tab.tap((200, top_row(tab)))
        until(tab.can_undo, "a tap writes a note once the glide has been stopped")

    stop_glide(tab, flick_page, tap_after(tab, 0.05), CELLS, "a tap in the page's glide")


def check_every_touch(tab):
    """A touch anywhere stops the lost list's glide, and meanwhile the rest of the page is still."""

    def flick_list(target):
        def flick(tab):
            tab.show(LIST)
            tab.ask(f'{target}.scrollIntoView({{ block: "nearest" }})')
            tab.drawn()
            point, box = tab.middle(target), tab.box(LIST)
            tab.flick((100, min(box["bottom"], PHONE[1]) - 10), 0, -100)
            time.sleep(0.05)
            return point

        return flick

    def move(right, down, seconds):
        return lambda point: tab.touch("End", at=tab.stroke(line(point, right, down), seconds))

    touches = {"a tap": tab.tap, "a long press": move(0, 0, 0.8), "a drag": move(60, 20, 0.15)}
    for name, target in TARGETS.items():
        for how, touch in touches.items():
            what = f"{how} on {name} in the list's glide"
            stop_glide(tab, flick_list(target), touch, target, what, tune="Rush Hour")


def check_busy_page(tab):
    """A page that's busy may hear a whole flick, or the tap that stops it, before any scrolling."""

    def stall_before_flick():
        tab.send("Runtime.evaluate", expression=STALL)
        tab.flick((330, y), -200, 0)

    def stall_before_tap():
        tab.ask(f'addEventListener("pointercancel", () => {{ {STALL} }})')
        tab.flick((330, y), -200, 0)
        tap_after(tab, 0.05)((200, y))

    for steps in [stall_before_flick, stall_before_tap]:
        start_afresh(tab, CELLS)
        y = top_row(tab)
        steps()
        until(lambda: tab.ask(css("#scroller") + ".scrollLeft") > 0, "the grid scrolls")
        come_to_rest(tab)
        expect(not tab.can_undo(), f"the song is unchanged after {steps.__name__}")


def check_swipes_on_slider(tab):
    slider = labeled("Bass priority")

    def flick_while_busy(point):
        tab.send("Runtime.evaluate", expression=STALL)
        tab.flick(point, 0, -200)

    def rest_second_finger(point):
        tab.stroke(line((5, 600), 0, -40), 0.2)
        until(lambda: tab.ask("isScrolling"), "the first finger scrolls")
        tab.touch("Start", (5, 560), (point[0], tab.middle(slider)[1]))
        tab.touch("End")

    for steps in [flick_while_busy, rest_second_finger]:
        start_afresh(tab, slider)
        tab.show(slider)
        top, box = tab.ask("scrollY"), tab.box(slider)
        steps((box["x"] + 3, box["y"] + 11))
        until(lambda: tab.ask("scrollY") > top, "the page scrolls")
        come_to_rest(tab)
        is_unchanged = tab.ask(slider + ".value") == "6" and not tab.can_undo()
        expect(is_unchanged, f"the bass is unchanged after {steps.__name__}")


def check_following(tab):
    """The grid scrolls by itself here, and the tap comes straight after that."""
    start_afresh(tab, CELLS)
    tab.activate(labeled("Steamroll it"))
    y = top_row(tab)
    tab.ask(f'new Promise((done) => {css("#scroller")}.addEventListener("scroll", done))')
    tab.tap((200, y))
    until(tab.can_undo, "a tap writes a note while the grid follows the playhead")


with browser() as tab:
    check_taps(tab)
    check_every_touch(tab)
    check_busy_page(tab)
    check_swipes_on_slider(tab)
    check_following(tab)
