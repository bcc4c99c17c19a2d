"""What the scripts share: Chromium, driven through a pipe, on the built site."""
import contextlib
import functools
import http.server
import json
import os
import shutil
import signal
import subprocess
import sys
import tempfile
import threading

HELPERS = """
const all = selector => [...document.querySelectorAll(selector)];
const pause = () => new Promise(resolve => setTimeout(resolve, 10));
const until = async condition => { while (!condition()) await pause(); };
const button = name => all("button").findLast(it => (it.ariaLabel ?? it.textContent) == name);
const click = async name => { await until(() => button(name)); button(name).click(); await pause(); };
const type = async (field, text) => {
  field.value = text;
  field.dispatchEvent(new Event("input", { bubbles: true }));
  await pause();
};
"""


class QuietHandler(http.server.SimpleHTTPRequestHandler):
    def log_message(self, *_):
        pass


class Chromium:
    def __init__(self, program, profile, extra_flags):
        # Chromium reads its commands from descriptor 3, and answers on 4.
        flags = ["--headless", "--no-sandbox", "--remote-debugging-pipe", f"--user-data-dir={profile}"]
        command = ["sh", "-c", 'exec "$@" 3<&0 4>&1 >/dev/null 2>&1', "sh", program, *flags, *extra_flags]
        self.process = subprocess.Popen(command, stdin=subprocess.PIPE, stdout=subprocess.PIPE)
        self.calls, self.unread, self.session = 0, b"", {}
        target = self.call("Target.createTarget", url="about:blank")
        self.session = self.call("Target.attachToTarget", flatten=True, **target)
        self.call("Page.enable")

    def receive(self):
        while b"\0" not in self.unread:
            self.unread += self.process.stdout.read1() or sys.exit("Chromium has stopped.")
        message, self.unread = self.unread.split(b"\0", 1)
        return json.loads(message)

    def call(self, method, **params):
        self.calls += 1
        request = {"id": self.calls, "method": method, "params": params, **self.session}
        self.process.stdin.write(json.dumps(request).encode() + b"\0")
        self.process.stdin.flush()
        while (reply := self.receive()).get("id") != self.calls:
            pass
        return reply["result"]

    def visit(self, url):
        self.call("Page.navigate", url=url)
        while self.receive().get("method") != "Page.loadEventFired":
            pass

    def run(self, function, *arguments):
        code = f"{{ {HELPERS} ({function})(...{json.dumps(arguments)}) }}"
        outcome = self.call("Runtime.evaluate", expression=code, awaitPromise=True, returnByValue=True)
        if "exceptionDetails" in outcome:
            sys.exit(outcome["result"]["description"])
        return outcome["result"].get("value")

    def close(self):
        self.process.terminate()
        self.process.wait()


@contextlib.contextmanager
def open_site(*flags):
    """Serves the built site, and gives a Chromium that was started with these flags, and its URL."""
    signal.signal(signal.SIGALRM, lambda *_: sys.exit("The page has hung."))
    signal.alarm(240)
    handler = functools.partial(QuietHandler, directory=os.environ["SITE"])
    server = http.server.ThreadingHTTPServer(("127.0.0.1", 0), handler)
    threading.Thread(target=server.serve_forever, daemon=True).start()
    with tempfile.TemporaryDirectory(ignore_cleanup_errors=True) as profile:
        chromium = Chromium(os.environ.get("CHROME_PATH") or shutil.which("chromium"), profile, flags)
        try:
            yield chromium, f"http://127.0.0.1:{server.server_port}/"
        finally:
            chromium.close()
