#!/usr/bin/env python3
"""Checks that a song outlasts a browser that's killed, which no page test can do."""
import sys

sys.dont_write_bytecode = True
from support import chromium

with chromium.browser() as run:
    run("before_crash.js")
    run("after_crash.js")
