"""Opens the built page in Chromium."""
import contextlib
import functools
import http.server
import json
import os
import select
import shutil
import subprocess
import tempfile
import threading

PATIENCE_SECONDS = 120


class Browser:
    """Talks to Chromium by its DevTools protocol, in which a zero byte ends each message."""

    def __init__(self, chromium, address):
        self.chromium, self.address = chromium, address
        self.unread, self.last_id = b"", 0

    def next_message(self):
        while b"\0" not in self.unread:
            is_ready = select.select([self.chromium.stdout], [], [], PATIENCE_SECONDS)[0]
            more = is_ready and os.read(self.chromium.stdout.fileno(), 1 << 20)
            if not more:
                raise RuntimeError("Chromium stopped answering")
            self.unread += more
        message, self.unread = self.unread.split(b"\0", 1)
        return json.loads(message)

    def call(self, method, session=None, **params):
        self.last_id += 1
        request = {"id": self.last_id, "method": method, "params": params}
        if session:
            request["sessionId"] = session
        self.chromium.stdin.write(json.dumps(request).encode() + b"\0")
        self.chromium.stdin.flush()
        while (reply := self.next_message()).get("id") != self.last_id:
            pass
        if "error" in reply or "exceptionDetails" in reply["result"]:
            raise RuntimeError(f"{method} failed: {reply}")
        return reply["result"]


class QuietFiles(http.server.SimpleHTTPRequestHandler):
    def log_message(self, *_):
        pass


def chromium_command(profile):
    names = ["chrome-headless-shell", "chromium", "chromium-browser", "google-chrome"]
    path = next(filter(None, map(shutil.which, names)), None)
    if not path:
        raise RuntimeError("this needs Chromium on the PATH, as the page tests do")
    flags = ["--headless", "--remote-debugging-pipe", f"--user-data-dir={profile}"]
    flags += ["--no-first-run", "--disable-background-networking"]
    if os.environ.get("STET_NO_BROWSER_SANDBOX") == "1":
        flags.append("--no-sandbox")

    # Chromium reads its commands from descriptor 3, and replies on 4.
    return ["sh", "-c", 'exec "$@" 3<&0 4>&1 >/dev/null 2>&1', "sh", path, *flags]


@contextlib.contextmanager
def open_browser(site):
    files = functools.partial(QuietFiles, directory=site)
    server = http.server.ThreadingHTTPServer(("127.0.0.1", 0), files)
    threading.Thread(target=server.serve_forever, daemon=True).start()
    with tempfile.TemporaryDirectory(ignore_cleanup_errors=True) as profile:
        pipes = {"stdin": subprocess.PIPE, "stdout": subprocess.PIPE}
        with subprocess.Popen(chromium_command(profile), **pipes) as chromium:
            try:
                yield Browser(chromium, f"http://127.0.0.1:{server.server_port}/")
            finally:
                chromium.terminate()
                server.shutdown()
