#!/usr/bin/env python3
"""Checks what the built page sends to the browser's real speaker.

The page tests stop at a fake Speaker, or at the audio clock. This serves the site with
support/listen.js added to it, which presses the buttons and posts back what went wrong.
"""
import sys

sys.dont_write_bytecode = True
from support import chromium

with chromium.browser() as run:
    run("listen.js")
