#!/usr/bin/env python3
"""Checks that each cut starts one scrape, which growls for a gouge, and that nothing else does.

A page test can't hear, so this watches the built site's audio in Chromium.
"""
import sys

from chromium import open_site

# This runs before the page does. A scrape is a noise that's played through a filter.
WATCH = """
window.heard = [];
let pitch;
const { connect, start } = AudioBufferSourceNode.prototype;
const { setValueAtTime } = AudioParam.prototype;
AudioParam.prototype.setValueAtTime = function (value, time) {
  this.first ??= value;
  return setValueAtTime.call(this, value, time);
};
AudioBufferSourceNode.prototype.connect = function (filter) {
  pitch = filter.frequency.first;
  return connect.call(this, filter);
};
AudioBufferSourceNode.prototype.start = function (time) {
  heard.push(pitch < 500 ? "growl" : "hiss");
  start.call(this, time);
};
"""

# This doesn't wait for a frame, since a browser may allow a sound only while it handles a key.
PRESS = """async keys => {
  await until(() => button("Draw an order"));
  for (const key of keys) {
    all("main")[0].dispatchEvent(new KeyboardEvent("keydown", { key, bubbles: true }));
    for (let turn = 0; turn < 20; turn++) await null;
  }
  return heard.splice(0);
}"""

WAIT_FOR_CUT = """async () => {
  await until(() => all("#advice.hushed").length == 0);
  return heard.splice(0);
}"""

STEPS = [
    ("A press that takes no clay", "p", []),
    ("Two presses without a pause", "h ArrowRight p ArrowLeft p", ["hiss", "hiss"]),
    ("Undo", "z z", []),
    ("Two Redos without a pause", "y y", ["hiss", "hiss"]),
    ("A Redo with none waiting", "y", []),
    ("A better first press", "z z h p", ["hiss"]),
    ("A Redo that takes no clay", "y", []),
    ("A gouge", "ArrowLeft p", ["growl"]),
    ("A Redo that stops short", "z y", []),
    ("Pressing anyway", "p", ["growl"]),
    ("A harmless press on a gouged pot", "h p", ["hiss"]),
]

with open_site() as (browser, url):
    browser.call("Page.addScriptToEvaluateOnNewDocument", source=WATCH)
    browser.visit(url)
    for name, keys, right in STEPS:
        if (heard := browser.run(PRESS, keys.split())) != right:
            sys.exit(f"{name}: {heard} was heard, and it should be {right}.")
    if heard := browser.run(WAIT_FOR_CUT):
        sys.exit(f"{heard} was heard as the last cut played out.")
    print(f"The right scrapes were heard at each of {len(STEPS)} steps.")
