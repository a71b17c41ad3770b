#!/usr/bin/env python3
"""Checks what the built page sends to the browser's real speaker.

The page tests stop at a fake Speaker, or at the audio clock. This serves the site with
speaker/listen.js added to it, which presses the buttons and posts back what went wrong.
"""
import http.server
import os
import pathlib
import queue
import shutil
import signal
import subprocess
import sys
import tempfile
import threading

SITE = pathlib.Path(os.environ["SITE"])
LISTENER = pathlib.Path(__file__).resolve().parent / "speaker" / "listen.js"
verdicts = queue.Queue()


class Handler(http.server.SimpleHTTPRequestHandler):
    def __init__(self, *args):
        super().__init__(*args, directory=SITE)

    def do_GET(self):
        if self.path == "/":
            page = (SITE / "index.html").read_bytes()
            self.reply("text/html", page + b'<script src="/listen.js"></script>')
        elif self.path == "/listen.js":
            self.reply("text/javascript", LISTENER.read_bytes())
        else:
            super().do_GET()

    def do_POST(self):
        verdict = self.rfile.read(int(self.headers["Content-Length"])).decode()
        self.reply("text/plain", b"")
        verdicts.put(verdict)

    def reply(self, content_type, body):
        self.send_response(200)
        self.send_header("Content-Type", f"{content_type}; charset=utf-8")
        self.send_header("Content-Length", str(len(body)))
        self.end_headers()
        self.wfile.write(body)

    def log_message(self, *args):
        pass


def find_chromium():
    names = [os.environ.get("CHROME"), os.environ.get("CHROME_PATH"), "chromium", "google-chrome"]
    found = [shutil.which(name) for name in names if name]
    return next(filter(None, found), None) or sys.exit("Chromium wasn't found. Set CHROME_PATH.")


def main():
    server = http.server.ThreadingHTTPServer(("127.0.0.1", 0), Handler)
    threading.Thread(target=server.serve_forever, daemon=True).start()
    with tempfile.TemporaryDirectory(ignore_cleanup_errors=True) as profile:
        command = [
            find_chromium(),
            "--headless",
            "--mute-audio",
            "--disable-background-networking",
            "--autoplay-policy=no-user-gesture-required",  # A script's clicks aren't a person's.
            f"--user-data-dir={profile}",
            *(["--no-sandbox"] if os.geteuid() == 0 else []),  # As root, it won't start otherwise.
            f"http://127.0.0.1:{server.server_port}/",
        ]
        browser = subprocess.Popen(
            command, stdout=subprocess.DEVNULL, stderr=subprocess.DEVNULL, start_new_session=True
        )
        try:
            verdict = verdicts.get(timeout=120)
        except queue.Empty:
            verdict = "The page never answered."
        finally:
            os.killpg(browser.pid, signal.SIGKILL)
            browser.wait()

    sys.exit(0 if verdict == "passed" else verdict)


main()
