#!/usr/bin/env python3
"""Checks that the ear hears what the tea shows.

A page test can't hear, so this serves the built site with ear.js added, which plays a morning in
Chromium and reports the pitches in each note.
"""
import http.server
import json
import os
import pathlib
import queue
import signal
import subprocess
import tempfile
import threading

from chromium import find_chromium, flags

site = pathlib.Path(os.environ["SITE"])
reports = queue.Queue()


class Handler(http.server.SimpleHTTPRequestHandler):
    def __init__(self, *arguments):
        super().__init__(*arguments, directory=site)

    def do_GET(self):
        path = self.path.partition("?")[0]
        if path == "/":
            page = (site / "index.html").read_bytes()
            ear = b'<script src="/ear.js"></script>'
            self.reply("text/html", page.replace(b"<script", ear + b"<script", 1))
        elif path == "/ear.js":
            self.reply("text/javascript", pathlib.Path("test/ear.js").read_bytes())
        else:
            super().do_GET()

    def do_POST(self):
        reports.put(json.loads(self.rfile.read(int(self.headers["Content-Length"]))))
        self.reply("text/plain", b"")

    def reply(self, kind, body):
        self.send_response(200)
        self.send_header("Content-Type", f"{kind}; charset=utf-8")
        self.end_headers()
        self.wfile.write(body)

    def log_message(self, *arguments):
        pass


def listen():
    server = http.server.ThreadingHTTPServer(("127.0.0.1", 0), Handler)
    threading.Thread(target=server.serve_forever, daemon=True).start()
    with tempfile.TemporaryDirectory(ignore_cleanup_errors=True) as profile:
        address = f"http://127.0.0.1:{server.server_port}/?lesson=first&morning=1"
        browser = subprocess.Popen(
            [find_chromium(), *flags, f"--user-data-dir={profile}", address],
            stderr=subprocess.DEVNULL,
            start_new_session=True,
        )
        try:
            return reports.get(timeout=120)
        finally:
            os.killpg(browser.pid, signal.SIGKILL)
            browser.wait()


trials = listen()
print(trials)
assert [trial["tea"] for trial in trials] == ["2 rings", "still", "6 rings"]
for trial, (count, hertz_apart) in zip(trials, [(2, 1.8), (1, 0.0), (2, 5.4)]):
    pitches = trial["pitches"]
    assert len(pitches) == count and abs(pitches[-1] - pitches[0] - hertz_apart) < 0.03, trial
