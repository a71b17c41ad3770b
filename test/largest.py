#!/usr/bin/env python3
"""Takes the largest song that there can be through the built page."""
import sys

sys.dont_write_bytecode = True
from support.chromium import browser

with browser() as tab:
    tab.run("largest.js")
