#!/usr/bin/env python3
"""Checks what the built page sends to the browser's real speaker.

The page tests stop at a fake Speaker, or at the audio clock. This adds support/listen.js to the
page, which presses the buttons and watches the page's calls.
"""
import sys

sys.dont_write_bytecode = True
from support.chromium import browser

with browser() as tab:
    tab.resize(780, 437)
    tab.run("listen.js")
