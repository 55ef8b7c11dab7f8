# Opens the built page in Chromium, for a script that needs more than a page test can do.
import functools
import http.server
import json
import os
import pathlib
import shutil
import subprocess
import sys
import tempfile
import threading

PROGRAM = os.environ.get("CHROME_PATH") or shutil.which("chromium")


class QuietHandler(http.server.SimpleHTTPRequestHandler):
    def log_message(self, *_):
        pass


class Chromium:
    """One tab, which runs rig.js and then the page."""

    def __init__(self, flags=()):
        self.flags = flags

    def __enter__(self):
        if not PROGRAM:
            pathlib.Path(os.environ["SKIP_FILE"]).write_text("Chromium isn't installed.")
            sys.exit()

        handler = functools.partial(QuietHandler, directory=os.environ["SITE"])
        self.server = http.server.ThreadingHTTPServer(("127.0.0.1", 0), handler)
        threading.Thread(target=self.server.serve_forever, daemon=True).start()
        self.profile = tempfile.mkdtemp()

        # Chromium reads DevTools commands from descriptor 3, and answers on 4.
        self.process = subprocess.Popen(
            ["sh", "-c", 'exec "$@" 3<&0 4>&1 >/dev/null 2>&1', "sh", PROGRAM, "--headless",
             "--no-sandbox", "--remote-debugging-pipe", f"--user-data-dir={self.profile}",
             *self.flags],
            stdin=subprocess.PIPE, stdout=subprocess.PIPE, bufsize=0)
        self.unread, self.last_id = b"", 0

        tab = self.tell_browser("Target.createTarget", url="about:blank")
        self.session = self.tell_browser("Target.attachToTarget", flatten=True, **tab)
        self.tell_browser("Browser.setDownloadBehavior", behavior="deny")
        self.tell_tab("Page.enable")
        self.tell_tab("Emulation.setDeviceMetricsOverride",
                      width=1280, height=800, deviceScaleFactor=1, mobile=False)
        rig = pathlib.Path(__file__).with_name("rig.js").read_text()
        self.tell_tab("Page.addScriptToEvaluateOnNewDocument", source=rig)
        self.tell_tab("Page.navigate", url=f"http://127.0.0.1:{self.server.server_port}/")
        self.run("rig.started()")
        return self

    def __exit__(self, *_):
        self.process.stdin.close()  # Chromium quits when its pipe is closed.
        self.process.wait()
        self.server.shutdown()
        shutil.rmtree(self.profile, ignore_errors=True)

    def tell_browser(self, method, **params):
        return self.send({"method": method, "params": params})

    def tell_tab(self, method, **params):
        return self.send({"method": method, "params": params, **self.session})

    def send(self, command):
        self.last_id += 1
        self.process.stdin.write(json.dumps({"id": self.last_id, **command}).encode() + b"\0")
        while True:
            while b"\0" not in self.unread:
                more = self.process.stdout.read(1 << 16)
                assert more, "Chromium has quit"
                self.unread += more
            message, self.unread = self.unread.split(b"\0", 1)
            reply = json.loads(message)
            if reply.get("id") == self.last_id:
                assert "result" in reply, reply
                return reply["result"]

    def run(self, script):
        reply = self.tell_tab("Runtime.evaluate",
                              expression=script, awaitPromise=True, returnByValue=True)
        assert "exceptionDetails" not in reply, reply
        return reply["result"].get("value")

    def click(self, x, y):
        for kind in ["mousePressed", "mouseReleased"]:
            self.tell_tab("Input.dispatchMouseEvent",
                          type=kind, x=x, y=y, button="left", clickCount=1)
