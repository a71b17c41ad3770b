"""Serves the built page, and starts and kills a real Chromium. tab.py works the page in it."""
import contextlib
import functools
import http.server
import json
import math
import os
import pathlib
import shutil
import signal
import subprocess
import sys
import tempfile
import threading
import time

from .tab import Tab


class Handler(http.server.SimpleHTTPRequestHandler):
    def log_message(self, *args):
        pass


@functools.cache
def serve():
    """Returns the page's address. What's saved belongs to that, so a script has only one."""
    handler = functools.partial(Handler, directory=os.environ["SITE"])
    server = http.server.ThreadingHTTPServer(("127.0.0.1", 0), handler)
    threading.Thread(target=server.serve_forever, daemon=True).start()
    return f"http://127.0.0.1:{server.server_port}/"


def find_chromium():
    names = [os.environ.get("CHROME"), os.environ.get("CHROME_PATH"), "chromium", "google-chrome"]
    found = [shutil.which(name) for name in names if name]
    return next(filter(None, found), None) or sys.exit("Chromium wasn't found. Set CHROME_PATH.")


def new_profile():
    return tempfile.TemporaryDirectory(ignore_cleanup_errors=True)


def set_zoom(profile, zoom):
    preferences = pathlib.Path(profile, "Default", "Preferences")
    preferences.parent.mkdir()
    level = {"x": math.log(zoom, 1.2)}
    preferences.write_text(json.dumps({"partition": {"default_zoom_level": level}}))


@contextlib.contextmanager
def launch(profile):
    """Gives a blank tab, and kills the browser afterward, as a crash would."""
    command = [
        # Chromium reads commands from descriptor 3, and answers on 4.
        *["sh", "-c", 'exec "$@" 3<&0 4>&1 </dev/null >/dev/null 2>&1', "sh"],
        find_chromium(),
        "--headless",
        "--mute-audio",
        "--disable-background-networking",
        "--remote-debugging-pipe",
        f"--user-data-dir={profile}",
        *(["--no-sandbox"] if os.geteuid() == 0 else []),  # As root, it won't start otherwise.
        "about:blank",
    ]
    with subprocess.Popen(
        command, stdin=subprocess.PIPE, stdout=subprocess.PIPE, start_new_session=True
    ) as process:
        try:
            yield Tab(process, serve())
        finally:
            os.killpg(process.pid, signal.SIGKILL)


@contextlib.contextmanager
def browser(zoom=1):
    """Gives a blank tab in a browser that has nothing saved."""
    with new_profile() as profile:
        if zoom != 1:
            set_zoom(profile, zoom)
        with launch(profile) as tab:
            yield tab


@contextlib.contextmanager
def after_crash(edit):
    """Gives a blank tab in a browser that was killed soon after `edit(tab)`, and started again."""
    with new_profile() as profile:
        with launch(profile) as tab:
            edit(tab)

            # Chromium keeps local storage in memory for five seconds or more before it writes it.
            time.sleep(2)
        with launch(profile) as tab:
            yield tab
