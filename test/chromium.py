"""Drives Chromium for the scripts beside it. It has no #! line, so it isn't run as a test."""
import contextlib
import functools
import http.server
import json
import os
import subprocess
import tempfile
import threading


class QuietFiles(http.server.SimpleHTTPRequestHandler):
    def log_message(self, *_):
        pass


class Tab:
    """A tab of Chromium, which takes commands on descriptor 3 and answers on 4."""

    def __init__(self, profile, address, helpers):
        program = os.environ.get("CHROME") or os.environ.get("CHROME_PATH") or "chromium"
        flags = ["--headless", "--hide-scrollbars", "--remote-debugging-pipe"]
        flags += ["--disable-background-networking", f"--user-data-dir={profile}"]
        if os.geteuid() == 0:
            # Chromium refuses to start as root with its sandbox on, and a container often has no
            # other user. The tab only ever opens the site's own files, on the loopback address.
            flags.append("--no-sandbox")

        # The shell moves the two pipes to descriptors 3 and 4.
        self.browser = subprocess.Popen(
            ["sh", "-c", 'exec "$@" 3<&0 4>&1 <&- >/dev/null 2>&1', "sh", program, *flags],
            stdin=subprocess.PIPE, stdout=subprocess.PIPE,
        )
        self.address, self.helpers, self.session, self.loaded = address, helpers, {}, set()
        target = self.call("Target.createTarget", url="about:blank")
        self.session = self.call("Target.attachToTarget", flatten=True, **target)
        self.call("Page.enable")
        self.call("Page.setLifecycleEventsEnabled", enabled=True)

    def receive(self):
        message = bytearray()
        while (byte := self.browser.stdout.read(1)) != b"\0":
            assert byte, "Chromium has stopped."
            message += byte
        news = json.loads(message)
        if news.get("method") == "Page.lifecycleEvent" and news["params"]["name"] == "load":
            self.loaded.add(news["params"]["loaderId"])
        return news

    def call(self, method, **params):
        command = {"id": 1, "method": method, "params": params, **self.session}
        self.browser.stdin.write(json.dumps(command).encode() + b"\0")
        self.browser.stdin.flush()
        while "id" not in (reply := self.receive()):
            pass
        assert "result" in reply, reply
        return reply["result"]

    def run(self, code):
        """Runs the body of an async JavaScript function in the page, and returns its result."""
        expression = f"(async () => {{ {self.helpers}\n{code} }})()"
        reply = self.call(
            "Runtime.evaluate", expression=expression, awaitPromise=True, returnByValue=True
        )
        assert "exceptionDetails" not in reply, reply
        return reply["result"].get("value")

    def visit(self, path):
        loader = self.call("Page.navigate", url=self.address + path)["loaderId"]
        while loader not in self.loaded:
            self.receive()

    def press(self, key):
        for kind in ["keyDown", "keyUp"]:
            code = 9 if key == "Tab" else ord(key.upper())
            self.call("Input.dispatchKeyEvent", type=kind, key=key, windowsVirtualKeyCode=code)

    def resize(self, width, height):
        self.call(
            "Emulation.setDeviceMetricsOverride",
            width=width, height=height, deviceScaleFactor=1, mobile=False,
        )

    def set_font_size(self, size):
        self.call("Page.setFontSizes", fontSizes={"standard": size})
        assert self.run("return getComputedStyle(all('html')[0]).fontSize") == f"{size}px"


@contextlib.contextmanager
def open_tab(folder, helpers):
    """Serves a folder, and gives a Tab on it. `helpers` is JavaScript that every `run` can use."""
    files = functools.partial(QuietFiles, directory=folder)
    server = http.server.ThreadingHTTPServer(("127.0.0.1", 0), files)
    threading.Thread(target=server.serve_forever, daemon=True).start()
    with tempfile.TemporaryDirectory(ignore_cleanup_errors=True) as profile:
        tab = Tab(profile, f"http://127.0.0.1:{server.server_port}", helpers)
        try:
            yield tab
        finally:
            tab.browser.terminate()
            tab.browser.wait()
