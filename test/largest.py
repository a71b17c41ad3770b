#!/usr/bin/env python3
"""Takes the largest song that there can be through the built page."""
import sys

sys.dont_write_bytecode = True
from support import chromium

with chromium.browser() as run:
    run("largest.js")
