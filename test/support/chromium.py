"""Opens the built page in a real Chromium, with a script from this folder added to it."""
import contextlib
import http.server
import os
import pathlib
import queue
import shutil
import signal
import subprocess
import sys
import tempfile
import threading

SITE = pathlib.Path(os.environ["SITE"])
HERE = pathlib.Path(__file__).resolve().parent
verdicts = queue.Queue()


class Handler(http.server.SimpleHTTPRequestHandler):
    def __init__(self, *args):
        super().__init__(*args, directory=SITE)

    def do_GET(self):
        if self.path == "/":
            page = (SITE / "index.html").read_bytes()
            self.reply("text/html", page + b'<script src="/check.js"></script>')
        elif self.path == "/check.js":
            self.reply("text/javascript", self.server.script)
        else:
            super().do_GET()

    def do_POST(self):
        verdict = self.rfile.read(int(self.headers["Content-Length"])).decode()
        self.reply("text/plain", b"")
        verdicts.put(verdict)

    def reply(self, content_type, body):
        self.send_response(200)
        self.send_header("Content-Type", f"{content_type}; charset=utf-8")
        self.send_header("Content-Length", str(len(body)))
        self.end_headers()
        self.wfile.write(body)

    def log_message(self, *args):
        pass


def find_chromium():
    names = [os.environ.get("CHROME"), os.environ.get("CHROME_PATH"), "chromium", "google-chrome"]
    found = [shutil.which(name) for name in names if name]
    return next(filter(None, found), None) or sys.exit("Chromium wasn't found. Set CHROME_PATH.")


def headless(profile):
    return [
        find_chromium(),
        "--headless",
        "--mute-audio",
        "--disable-background-networking",
        f"--user-data-dir={profile}",
        *(["--no-sandbox"] if os.geteuid() == 0 else []),  # As root, it won't start otherwise.
    ]


@contextlib.contextmanager
def browser():
    """Gives a function that runs a script in the page. Its calls share one browser profile."""
    server = http.server.ThreadingHTTPServer(("127.0.0.1", 0), Handler)
    threading.Thread(target=server.serve_forever, daemon=True).start()
    with tempfile.TemporaryDirectory(ignore_cleanup_errors=True) as profile:
        yield lambda script: run(server, profile, script)


def run(server, profile, script):
    """Returns what the script's check() reports, and kills the browser. Exits if the check threw."""
    server.script = b"\n".join((HERE / name).read_bytes() for name in ["page.js", script])
    command = [
        *headless(profile),
        "--autoplay-policy=no-user-gesture-required",  # A script's clicks aren't a person's.
        f"http://127.0.0.1:{server.server_port}/",
    ]
    process = subprocess.Popen(
        command, stdout=subprocess.DEVNULL, stderr=subprocess.DEVNULL, start_new_session=True
    )
    try:
        verdict = verdicts.get(timeout=120)
    except queue.Empty:
        verdict = "The page never answered."
    finally:
        os.killpg(process.pid, signal.SIGKILL)
        process.wait()

    if not verdict.startswith("passed"):
        sys.exit(verdict)
    return verdict.removeprefix("passed").strip()
