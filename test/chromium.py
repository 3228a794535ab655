"""What the scripts share for serving the built site, and for driving a tab of Chromium on it."""
import contextlib
import http.server
import json
import os
import pathlib
import shutil
import signal
import subprocess
import tempfile
import threading

# Chromium's sandbox doesn't work in a container, and the scripts open only the project's page.
flags = ["--headless", "--no-sandbox", "--disable-background-networking"]


def find_chromium():
    names = [os.environ.get("CHROME"), os.environ.get("CHROME_PATH")]
    names += ["chromium", "chromium-browser", "chrome-headless-shell", "google-chrome"]
    for name in names:
        if name and shutil.which(name):
            return name
    raise SystemExit("This needs Chromium, as the page tests do.")


class Tab:
    """Speaks the DevTools protocol, in which each message is JSON that ends with a zero byte."""

    def __init__(self, browser, origin):
        self.browser, self.origin = browser, origin
        self.sent, self.unread, self.session = 0, b"", {}
        target = self.send("Target.createTarget", url="about:blank")
        self.session = self.send("Target.attachToTarget", **target, flatten=True)

    def send(self, method, **params):
        self.sent += 1
        message = {"id": self.sent, "method": method, "params": params, **self.session}
        self.browser.stdin.write(json.dumps(message).encode() + b"\0")
        self.browser.stdin.flush()
        while (reply := self.receive()).get("id") != self.sent:
            pass
        assert "error" not in reply, reply
        return reply["result"]

    def receive(self):
        while b"\0" not in self.unread:
            more = self.browser.stdout.read1()
            assert more, "Chromium has gone."
            self.unread += more
        message, _, self.unread = self.unread.partition(b"\0")
        return json.loads(message)

    def visit(self, address):
        self.send("Page.navigate", url=self.origin + address)
        while self.receive().get("method") != "Page.loadEventFired":
            pass

    def call(self, function, *arguments):
        """Calls one of the page's functions, and waits for its answer."""
        call = f"{function}(...{json.dumps(arguments)})"
        reply = self.send("Runtime.evaluate", expression=call, awaitPromise=True, returnByValue=True)
        assert "exceptionDetails" not in reply, reply
        return reply["result"].get("value")


class Handler(http.server.SimpleHTTPRequestHandler):
    def __init__(self, *arguments):
        super().__init__(*arguments, directory=os.environ["SITE"])

    def log_message(self, *arguments):
        pass


@contextlib.contextmanager
def serve_site():
    with http.server.ThreadingHTTPServer(("127.0.0.1", 0), Handler) as server:
        threading.Thread(target=server.serve_forever, daemon=True).start()
        try:
            yield f"http://127.0.0.1:{server.server_port}"
        finally:
            server.shutdown()


@contextlib.contextmanager
def start_chromium():
    with tempfile.TemporaryDirectory(ignore_cleanup_errors=True) as profile:
        # Chromium reads the protocol from file 3, and writes it to file 4.
        command = ["sh", "-c", 'exec "$@" 3<&0 4>&1 >/dev/null 2>&1', "sh", find_chromium(), *flags]
        browser = subprocess.Popen(
            [*command, "--remote-debugging-pipe", f"--user-data-dir={profile}"],
            stdin=subprocess.PIPE,
            stdout=subprocess.PIPE,
            start_new_session=True,
        )
        try:
            yield browser
        finally:
            os.killpg(browser.pid, signal.SIGKILL)
            browser.wait()


@contextlib.contextmanager
def open_tab(script):
    """Gives a tab with nothing saved. Each page that it visits has hand.js and `script` added."""
    with serve_site() as origin, start_chromium() as browser:
        tab = Tab(browser, origin)
        tab.send("Page.enable")
        for name in ["hand.js", script]:
            source = pathlib.Path(__file__).with_name(name).read_text()
            tab.send("Page.addScriptToEvaluateOnNewDocument", source=source)
        yield tab
