#!/usr/bin/env python3
"""Checks that a slider answers within a tenth of a second while a song of 16 bars plays.

It measures real time, so run it by itself on an idle machine:

    stet build && SITE=site/tmp/site slow/sliders.py
"""
import pathlib
import sys

HERE = pathlib.Path(__file__).resolve().parent
sys.dont_write_bytecode = True
sys.path.append(str(HERE.parent / "test"))
from support.chromium import browser

with browser() as tab:
    print(tab.run(HERE / "sliders.js"))
