#!/usr/bin/env python3
"""Times "Take the order" on the built site, for the largest drawings, until the shelf is full.

A page test's clock and workers are simulated, so it can't. This drives Chromium itself.
"""
import statistics
import sys

from chromium import open_site

LIMIT_SECONDS = 5
RIBS = ["Kidney", "Ginkgo", "Comma"]
DRAWINGS = {
    "Beads": [(15 * index, 30 - 10 * (index % 2)) for index in range(12)],
    "Tube": [(0, 35), (175, 35)],
    "Fourteen": [(175 * index // 13, 68 - 8 * (index % 2)) for index in range(14)],
}

TAKE = """async (name, marks, ribs) => {
  await click("Draw an order");
  await type(all(".board label input")[0], name);
  for (const rib of all(".ribs button")) {
    if ((rib.ariaPressed == "true") != ribs.includes(rib.textContent)) await click(rib.textContent);
  }
  while (all("#marks li").length < marks.length) await click("Add a mark");
  while (all("#marks li").length > marks.length) await click("Delete mark 2");
  for (const [index, number] of marks.flat().entries()) await type(all("#marks input")[index], number);

  const start = performance.now();
  await click("Take the order");
  const showedWork = all("#answer .spinner").length == 1;
  await until(() => all("#answer .spinner").length == 0);
  const seconds = (performance.now() - start) / 1000;
  await pause();
  return [seconds, showedWork, all(".ticket h2")[0].textContent, all("#par")[0].textContent];
}"""

COUNT_ORDERS = """async () => {
  await until(() => button("Draw an order"));
  return [performance.now() / 1000, all(".own > *").length];
}"""


def check(browser, url):
    browser.visit(url)
    for name, marks in DRAWINGS.items():
        # The middle time is judged, since other tests may be keeping the machine busy.
        times = []
        for copy in range(4):
            seconds, showed_work, title, par = browser.run(TAKE, f"{name} {copy}", marks, RIBS)
            if title != f"{name} {copy}" or not showed_work:
                sys.exit(f"{name}: the wheel has {title}, and the board showed work: {showed_work}.")
            times.append(seconds)
        print(f"{name}: par {par}, taken in {min(times):.1f} to {max(times):.1f} s")
        if statistics.median(times) > LIMIT_SECONDS:
            sys.exit(f"{name}: that's over {LIMIT_SECONDS} s.")

    browser.visit(url)
    seconds, count = browser.run(COUNT_ORDERS)
    print(f"The page opens with {count} own orders in {seconds:.1f} s")
    if count != 12:
        sys.exit("All 12 should have been there.")


with open_site() as (browser, url):
    check(browser, url)
