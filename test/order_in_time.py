#!/usr/bin/env python3
"""Times "Take the order" on the built site, for the largest drawings, until the shelf is full.

A page test's clock and workers are simulated, so it can't. This drives Chromium through a pipe.
"""
import functools
import http.server
import json
import os
import shutil
import signal
import statistics
import subprocess
import sys
import tempfile
import threading

LIMIT_SECONDS = 5
RIBS = ["Kidney", "Ginkgo", "Comma"]
DRAWINGS = {
    "Beads": [(15 * index, 30 - 10 * (index % 2)) for index in range(12)],
    "Tube": [(0, 35), (175, 35)],
    "Fourteen": [(175 * index // 13, 68 - 8 * (index % 2)) for index in range(14)],
}

HELPERS = """
const all = selector => [...document.querySelectorAll(selector)];
const pause = () => new Promise(resolve => setTimeout(resolve, 10));
const until = async condition => { while (!condition()) await pause(); };
const button = name => all("button").findLast(it => (it.ariaLabel ?? it.textContent) == name);
const click = async name => { await until(() => button(name)); button(name).click(); await pause(); };
const type = async (field, text) => {
  field.value = text;
  field.dispatchEvent(new Event("input", { bubbles: true }));
  await pause();
};
"""

TAKE = """async (name, marks, ribs) => {
  await click("Draw an order");
  await type(all(".board label input")[0], name);
  for (const rib of all(".ribs button")) {
    if ((rib.ariaPressed == "true") != ribs.includes(rib.textContent)) await click(rib.textContent);
  }
  while (all("#marks li").length < marks.length) await click("Add a mark");
  while (all("#marks li").length > marks.length) await click("Delete mark 2");
  for (const [index, number] of marks.flat().entries()) await type(all("#marks input")[index], number);

  const start = performance.now();
  await click("Take the order");
  const showedWork = all("#answer .spinner").length == 1;
  await until(() => all("#answer .spinner").length == 0);
  const seconds = (performance.now() - start) / 1000;
  await pause();
  return [seconds, showedWork, all(".ticket h2")[0].textContent, all("#par")[0].textContent];
}"""

COUNT_ORDERS = """async () => {
  await until(() => button("Draw an order"));
  return [performance.now() / 1000, all(".own > *").length];
}"""


class QuietHandler(http.server.SimpleHTTPRequestHandler):
    def log_message(self, *_):
        pass


class Chromium:
    def __init__(self, program, profile):
        # Chromium reads its commands from descriptor 3, and answers on 4.
        flags = ["--headless", "--no-sandbox", "--remote-debugging-pipe", f"--user-data-dir={profile}"]
        command = ["sh", "-c", 'exec "$@" 3<&0 4>&1 >/dev/null 2>&1', "sh", program, *flags]
        self.process = subprocess.Popen(command, stdin=subprocess.PIPE, stdout=subprocess.PIPE)
        self.calls, self.unread, self.session = 0, b"", {}
        target = self.call("Target.createTarget", url="about:blank")
        self.session = self.call("Target.attachToTarget", flatten=True, **target)
        self.call("Page.enable")

    def receive(self):
        while b"\0" not in self.unread:
            self.unread += self.process.stdout.read1() or sys.exit("Chromium has stopped.")
        message, self.unread = self.unread.split(b"\0", 1)
        return json.loads(message)

    def call(self, method, **params):
        self.calls += 1
        request = {"id": self.calls, "method": method, "params": params, **self.session}
        self.process.stdin.write(json.dumps(request).encode() + b"\0")
        self.process.stdin.flush()
        while (reply := self.receive()).get("id") != self.calls:
            pass
        return reply["result"]

    def visit(self, url):
        self.call("Page.navigate", url=url)
        while self.receive().get("method") != "Page.loadEventFired":
            pass

    def run(self, function, *arguments):
        code = f"{{ {HELPERS} ({function})(...{json.dumps(arguments)}) }}"
        outcome = self.call("Runtime.evaluate", expression=code, awaitPromise=True, returnByValue=True)
        if "exceptionDetails" in outcome:
            sys.exit(outcome["result"]["description"])
        return outcome["result"]["value"]

    def close(self):
        self.process.terminate()
        self.process.wait()


def check(browser, url):
    browser.visit(url)
    for name, marks in DRAWINGS.items():
        # The middle time is judged, since other tests may be keeping the machine busy.
        times = []
        for copy in range(4):
            seconds, showed_work, title, par = browser.run(TAKE, f"{name} {copy}", marks, RIBS)
            if title != f"{name} {copy}" or not showed_work:
                sys.exit(f"{name}: the wheel has {title}, and the board showed work: {showed_work}.")
            times.append(seconds)
        print(f"{name}: par {par}, taken in {min(times):.1f} to {max(times):.1f} s")
        if statistics.median(times) > LIMIT_SECONDS:
            sys.exit(f"{name}: that's over {LIMIT_SECONDS} s.")

    browser.visit(url)
    seconds, count = browser.run(COUNT_ORDERS)
    print(f"The page opens with {count} own orders in {seconds:.1f} s")
    if count != 12:
        sys.exit("All 12 should have been there.")


signal.signal(signal.SIGALRM, lambda *_: sys.exit("The page has hung."))
signal.alarm(240)
handler = functools.partial(QuietHandler, directory=os.environ["SITE"])
server = http.server.ThreadingHTTPServer(("127.0.0.1", 0), handler)
threading.Thread(target=server.serve_forever, daemon=True).start()
with tempfile.TemporaryDirectory(ignore_cleanup_errors=True) as profile:
    chromium = Chromium(os.environ.get("CHROME_PATH") or shutil.which("chromium"), profile)
    try:
        check(chromium, f"http://127.0.0.1:{server.server_port}/")
    finally:
        chromium.close()
