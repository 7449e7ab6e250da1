"""Serves the built site on the loopback address, and drives a real Chromium at it."""
import base64
import contextlib
import functools
import http.server
import json
import os
import pathlib
import subprocess
import tempfile
import threading
import time


class Site(http.server.SimpleHTTPRequestHandler):
    def translate_path(self, path):
        file = super().translate_path(path)
        return file if os.path.isfile(file) else os.path.join(self.directory, "index.html")

    def end_headers(self):
        policy = pathlib.Path(self.directory, "policy.txt").read_text()
        self.send_header("Content-Security-Policy", policy.strip())
        super().end_headers()

    def log_message(self, *_):
        pass


class Tab:
    def __init__(self, browser, origin):
        self.browser, self.origin, self.session, self.last_id = browser, origin, {}, 0
        target = self.call("Target.createTarget", url="about:blank")
        self.session = self.call("Target.attachToTarget", flatten=True, **target)

    def call(self, method, **params):
        self.last_id += 1
        request = {"id": self.last_id, "method": method, "params": params, **self.session}
        self.browser.stdin.write(json.dumps(request).encode() + b"\0")
        self.browser.stdin.flush()
        while True:
            reply = json.loads(b"".join(iter(self.next_byte, b"\0")))
            if reply.get("id") == self.last_id:
                assert "error" not in reply, reply
                return reply["result"]

    def next_byte(self):
        byte = self.browser.stdout.read(1)
        assert byte, "Chromium ended"
        return byte

    def run(self, script):
        answer = self.call("Runtime.evaluate", expression=script, returnByValue=True)
        assert "exceptionDetails" not in answer, answer
        return answer["result"].get("value")

    def wait_until(self, script):
        deadline = time.monotonic() + 60
        while not (answer := self.run(script)):
            assert time.monotonic() < deadline, f"this never came true: {script}"
            time.sleep(0.05)
        return answer

    def wait_for(self, selector):
        self.wait_until(f"!!document.querySelector({json.dumps(selector)})")

    def click(self, label):
        """Clicks a button with the mouse, once it shows and has stopped moving."""
        find = f"""[...document.querySelectorAll("button")]
            .find(it => it.checkVisibility() && (it.ariaLabel ?? it.textContent) == {json.dumps(label)})
            ?.getBoundingClientRect().toJSON()"""
        self.wait_until(find)
        time.sleep(0.6)
        box = self.wait_until(find)
        for kind in ["mousePressed", "mouseReleased"]:
            self.call("Input.dispatchMouseEvent", type=kind, button="left", clickCount=1,
                      x=box["x"] + box["width"] / 2, y=box["y"] + box["height"] / 2)

    def choose_file(self, text):
        """Gives the page's file field a file with this text, and waits for a question about it."""
        field = self.call("Runtime.evaluate", expression="document.querySelector('[type=file]')")
        with tempfile.NamedTemporaryFile("w", suffix=".json", encoding="utf-8") as file:
            file.write(text)
            file.flush()
            self.call("DOM.setFileInputFiles", files=[file.name], objectId=field["result"]["objectId"])
            self.wait_for("dialog[open]")

    def visit(self, address, selector):
        self.call("Page.navigate", url=self.origin + address)
        self.wait_for(selector)

    def pdf(self, width, height):
        """Prints on paper of this size in inches, with the browser's own headers off."""
        printed = self.call("Page.printToPDF", paperWidth=width, paperHeight=height)
        return base64.b64decode(printed["data"])


@contextlib.contextmanager
def open_tab(site):
    handler = functools.partial(Site, directory=site)
    server = http.server.ThreadingHTTPServer(("127.0.0.1", 0), handler)
    threading.Thread(target=server.serve_forever, daemon=True).start()
    with tempfile.TemporaryDirectory(ignore_cleanup_errors=True) as profile:
        # Chromium takes its commands on descriptor 3, and answers on 4.
        browser = subprocess.Popen(
            ["sh", "-c", 'exec "$@" 3<&0 4>&1 >/dev/null 2>&1', "sh",
             os.environ.get("CHROME_PATH", "chromium"), "--headless", "--no-sandbox", "--lang=en-US",
             "--disable-background-networking", "--remote-debugging-pipe",
             f"--user-data-dir={profile}"],
            stdin=subprocess.PIPE, stdout=subprocess.PIPE)
        try:
            yield Tab(browser, f"http://127.0.0.1:{server.server_port}")
        finally:
            browser.terminate()
            browser.wait()
