#!/usr/bin/env python3
"""Checks that a pen may wobble as far as a finger before it's dragging. A page test has no pen."""
import sys

sys.dont_write_bytecode = True
from support.chromium import browser
from support.tab import THREE_DRUMS, css, expect, labeled, until


def notes_left(tab, pointer, pixels):
    """Presses the kick, goes straight up by this much, and lifts."""
    tab.start_afresh((1280, 1000))
    tab.visit(THREE_DRUMS)
    until(tab.can_undo, "the link opens")
    tab.activate(labeled("Drums"))
    tab.show(css("#cells"))
    x, y = tab.middle(css(".note"))
    for kind, up in [("mousePressed", 0), ("mouseMoved", pixels), ("mouseReleased", pixels)]:
        tab.call(
            "Input.dispatchMouseEvent",
            type=kind, x=x, y=y - up, button="left", clickCount=1, pointerType=pointer,
        )
    tab.drawn()
    return tab.ask('document.querySelectorAll(".note").length')


with browser() as tab:
    expect(notes_left(tab, "pen", 8) == 2, "a pen that goes 8 pixels erases the kick")
    expect(notes_left(tab, "pen", 12) == 3, "a pen that goes 12 pixels is dragging it")
    expect(notes_left(tab, "mouse", 8) == 3, "a mouse that goes 8 pixels is dragging it")
