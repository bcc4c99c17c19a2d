#!/usr/bin/env python3
"""Checks that every picture comes back, pixel for pixel, after the browser resets its graphics.

A page test can't wipe a canvas, so this crashes Chromium's GPU process under the built site. A
browser may also lose just some canvases, and restores them in no set order. So on each screen, this
then wipes each canvas alone: those on the page, and those off it that they're painted from.
"""
import sys

from chromium import open_site

# These put the canvases on a GPU, even on a machine that has none.
GPU_FLAGS = """--enable-gpu --use-gl=angle --use-angle=swiftshader --enable-unsafe-swiftshader
  --ignore-gpu-blocklist --enable-gpu-rasterization""".split()

# This runs before the page does.
WATCH = """
window.lost = new Set();
window.restored = new Set();
document.addEventListener("contextlost", event => lost.add(event.target), true);
document.addEventListener("contextrestored", event => restored.add(event.target), true);

window.paintedFrom = new Set();
const { drawImage } = CanvasRenderingContext2D.prototype;
CanvasRenderingContext2D.prototype.drawImage = function (source, ...place) {
  if (!source.isConnected) paintedFrom.add(source);
  drawImage.call(this, source, ...place);
};

window.afterFrames = async count => {
  while (count--) await new Promise(requestAnimationFrame);
};

// Reading a canvas itself would move it off the GPU, so this reads a copy.
const scrap = document.createElement("canvas").getContext("2d", { willReadFrequently: true });
window.pictures = () => [...document.querySelectorAll("canvas")].map((canvas, index) => {
  const { width, height } = canvas;
  Object.assign(scrap.canvas, { width, height });
  scrap.drawImage(canvas, 0, 0);
  const pixels = new Int32Array(scrap.getImageData(0, 0, width, height).data.buffer);
  const hash = pixels.reduce((sum, pixel) => Math.imul(sum, 31) + pixel | 0, 0);
  return [canvas.id || `niche ${index}`, pixels.some(it => it) ? hash : "blank"];
});
"""

# Clicks those buttons, and waits for the last ribbon to land or the kiln to cool.
PLAY = """async names => {
  for (const name of names) {
    await until(() => button(name)?.disabled == false);
    await click(name);
  }
  if (names.at(-1) == "Press") await new Promise(resolve => setTimeout(resolve, 2500));
  await until(() => !button("Next order")?.disabled);
  await afterFrames(3);
  return pictures();
}"""

# The wait is counted in frames, since a GPU that's only software draws just a few in a second.
RECOVER = """async () => {
  await until(() => restored.has(all("#wheel")[0]) && restored.size == lost.size);
  lost.clear();
  restored.clear();
  await afterFrames(3);
  return pictures();
}"""

# Clicking the `nudges` has a still picture painted again, and leaves it as it was. This returns
# nothing once `index` is past the last canvas.
WIPE = """async (index, nudges) => {
  const repaint = async () => {
    for (const name of nudges) await click(name).then(() => afterFrames(2));
    await afterFrames(3);
  };

  paintedFrom.clear();
  await repaint();
  const canvas = [...all("canvas"), ...paintedFrom][index];
  if (!canvas) return;

  canvas.dispatchEvent(new Event("contextlost"));
  canvas.getContext("2d").reset();
  await afterFrames(2);
  canvas.getContext("2d").reset();
  canvas.dispatchEvent(new Event("contextrestored"));
  await afterFrames(3);
  const untouched = pictures();
  await repaint();
  return [`${canvas.width}x${canvas.height}`, untouched, pictures()];
}"""

FIGURES = """() => all(".ticket dd").map(it => it.textContent)"""


def play(browser, *names):
    return dict(browser.run(PLAY, names))


def reset(browser):
    browser.call("Browser.crashGpuProcess")
    return dict(browser.run(RECOVER))


def expect_pictures(when, seen, right):
    wrong = [name for name in right if seen[name] != right[name] or seen[name] == "blank"]
    if wrong:
        sys.exit(f"{when}, these pictures are wrong: {', '.join(wrong)}.")


def expect_figures(browser, right):
    if (seen := browser.run(FIGURES)) != right:
        sys.exit(f"The figures are {seen}, and should be {right}.")


def open_still_page(browser, url):
    """The wheel doesn't spin for a player who wants less motion, so its pictures can be compared."""
    less_motion = {"name": "prefers-reduced-motion", "value": "reduce"}
    browser.call("Emulation.setEmulatedMedia", features=[less_motion])
    browser.call("Emulation.setDeviceMetricsOverride", width=600, height=400, deviceScaleFactor=1, mobile=False)
    browser.call("Page.addScriptToEvaluateOnNewDocument", source=WATCH)
    browser.visit(url)


def check_crashes(browser):
    play(browser, "Hint", "Press", "Hint", "Press", "Glaze", "Next order")
    finished = play(browser, *["Hint", "Press"] * 3)
    begun = play(browser, "Undo", "Undo", "Undo", "Hint", "Press")
    expect_pictures("After a reset", reset(browser), begun)
    expect_figures(browser, ["1", "3", "59%"])
    expect_pictures("Two presses later", play(browser, *["Hint", "Press"] * 2), finished)
    expect_figures(browser, ["3", "3", "100%"])

    with_board = play(browser, "Draw an order")
    expect_pictures("After a reset with the board open", reset(browser), with_board)
    print("Every picture came back after each of two resets.")


def wipe_each(browser, screen, steps, nudges=()):
    right, index = play(browser, *steps), 0
    while outcome := browser.run(WIPE, index, nudges):
        size, *looks = outcome
        for seen in looks:
            expect_pictures(f"{screen}, after a {size} canvas was wiped", dict(seen), right)
        index += 1
    if index <= len(right):
        sys.exit(f"{screen}, no canvas was found off the page, so those weren't tested.")
    print(f"{screen}, every picture came back after each of {index} canvases was wiped.")


def check_wipes(browser):
    wipe_each(browser, "At the wheel", ["Hint", "Press"] * 2)
    wipe_each(browser, "At the verdict", ["Glaze", "Oxblood"])
    wipe_each(browser, "At the board", ["Draw an order"], ["Anvil", "Anvil"])


for check, flags in [(check_wipes, []), (check_crashes, GPU_FLAGS)]:
    with open_site(*flags) as (browser, url):
        open_still_page(browser, url)
        check(browser)
