#!/usr/bin/env python3
"""Checks that a song outlasts a browser that's killed, which no page test can do.

A link or a tune then has to ask before it replaces the song, which the crash has nearly lost.
"""
import sys
import time

sys.dont_write_bytecode = True
from support.chromium import after_crash
from support.tab import THREE_DRUMS, css, expect, labeled, until

OWN = "108 of 250 notes"

# Holds up the opening of the first database, as a slow disk would.
SLOW_DISK = """
    const open = IDBFactory.prototype.open;
    IDBFactory.prototype.open = function (...args) {
        IDBFactory.prototype.open = open;
        const request = open.apply(this, args);
        const holdUp = (event) => {
            event.stopImmediatePropagation();
            setTimeout(() => request.dispatchEvent(new Event("success")), 2000);
        };
        request.addEventListener("success", holdUp, { once: true });
        return request;
    };
"""


def edit_rush_hour(tab):
    tab.visit()
    tab.choose_tune("Rush Hour")

    # By then Chromium has written its local storage, and it won't again for a while.
    time.sleep(8)
    tab.activate(labeled("Duplicate"))
    tab.activate(css(".lost li .small"))
    expect(tab.lost_count() == OWN, "the tune has been edited")


def edit_linked_song(tab):
    tab.visit(THREE_DRUMS)
    until(tab.can_undo, "the link opens")
    time.sleep(8)
    tab.activate(labeled("Duplicate"))


def clear_melody(tab):
    tab.visit()
    tab.activate(labeled("Clear melody"))
    expect(tab.lost_count().endswith(" of 85 notes"), "the melody is cleared")


def slow_down_disk(tab):
    tab.call("Page.enable")
    tab.call("Page.addScriptToEvaluateOnNewDocument", source=SLOW_DISK)


def answer(tab, label):
    until(lambda: tab.has(css("dialog[open]")), "the page asks before it replaces the song")
    tab.activate(labeled(label))
    time.sleep(1)


with after_crash(clear_melody) as tab:
    tab.visit()
    until(lambda: tab.lost_count().endswith(" of 85 notes"), "the change outlasts a crash")

with after_crash(edit_rush_hour) as tab:
    tab.visit(THREE_DRUMS)
    answer(tab, "Cancel")
    expect(tab.lost_count() == OWN and tab.has(css(".rescues")), "Cancel keeps the song")

with after_crash(edit_rush_hour) as tab:
    tab.visit(THREE_DRUMS)
    answer(tab, "Replace")
    expect(tab.lost_count().endswith(" of 3 notes"), "Replace opens the link's song, which stays")
    expect(tab.undo_all() == 1 and tab.lost_count() == OWN, "Undo brings the song back")

# What's left in local storage is the link's own song, so the link seems to be open already.
with after_crash(edit_linked_song) as tab:
    slow_down_disk(tab)
    tab.visit(THREE_DRUMS)
    answer(tab, "Cancel")
    expect(tab.lost_count().endswith(" of 6 notes"), "Cancel keeps the changes to a link's song")

with after_crash(clear_melody) as tab:
    slow_down_disk(tab)
    tab.visit()
    tab.choose_tune("Ode to Joy")
    answer(tab, "Cancel")
    expect(tab.lost_count().endswith(" of 85 notes"), "a tune asks too, however soon it's chosen")
