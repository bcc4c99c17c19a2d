# Reviews

## 2027-01-08, at 8a866de

One small bug, in the banner's advice. I found no lost pot, wrong grade or panic.

### The bug

**The banner says that a rib stops short when it can't go any further in.**

- **Input:** choose the Plum vase. Hold Up until the Fin stops, at 175 mm. Press D five times, and S.
- **The right answer:** some other advice. README.md says that the banner calls a rib short of the
  line only if there's room to move it in, and called that proved.
- **What it did:** the banner says "This takes clay, but stops short of the line." Left and "To the
  line" both leave the rib at 25.1 mm out, and the banner goes on saying so. It also happens above
  the rims of the Bud vase, the Gourd flask and the Candlestick, with each of their ribs, and on an
  own order of (0, 8) and (40, 8). No clay or star is lost by it.

### For the owner to decide

I saw each of these. None breaks a rule that's written down, but each could cost a player something.

1. **Should Redo stop before it gouges?** Tea cup: 3, S, Left, P, Down, P, Z, Z, H, P. The banner
   says "Move the rib to the clay that's still shaded", and Y then gouges the pot, from 69% to 48%.
   The only warning is the red Redo button, which is easy to miss when pressing Y without a pause.
   It shows no words on a touch screen, and Chromium tells a screen reader just "Redo". Undo mends
   the pot.
2. **Should the page ask before it drops the waiting presses?** Prize urn: H P six times, Z six
   times, and New blank, which is two buttons from Redo. All six go, with no question and no way
   back. Putting a first press right always passes through this state. The Redo ticket's case 6
   seems to want it so.
3. **Should it ask before it drops a drawing?** A reload with changes on the board doesn't ask, as
   it does for a half-trimmed pot.
4. **Is it enough that a tab says it couldn't save?** Fill the browser's storage, fire a pot, and
   free the storage. If a second tab saves next, the first can never save that pot. It also stops
   following the second, and still shows an order that was removed there. The second tab's work is
   safe. On a laptop, the notice covers most of the glazes until it's dismissed.

Two other gaps did no harm. Undo goes back 1,000 presses, so after 1,044 it stops at 44. And
README.md says that a tab from before own orders would drop them, but when I left one open (78da9bd),
it said that it couldn't save, and the order and its pot stayed.

### What I tried

All but the last are on the built site, in headless Chromium. I didn't use a real phone or a screen
reader, or listen to the sounds.

- **Redo:** the ticket's cases 1 and 2, a held key, Caps Lock and other modifiers, keys behind
  dialogs, and Enter on a button as it dims. About 8,800 random keys and mouse moves gave no gouge
  without the banner or the red button first.
- **Doing things twice:** double clicks and taps on Glaze, Try again, Next order, Remove and Take
  the order, and Escape in a question over the board.
- **The board:** negative, fractional, half-typed and huge numbers, and names that were wide,
  invisible, right to left, emoji or markup. Of 205 random drawings, each was answered within 1.4 s.
  Hints finished all 130 that were taken in par presses, and so did undoing and redoing them all.
- **Storage:** a shelf that was cut short or empty, pots with odd radii, a repeated order, a huge
  number in a recipe, full or blocked storage, two tabs, and a shelf of twelve tall orders.
- **The planner,** by a test that isn't committed, on 24,000 random drawings. Of those that were
  within the limits and in reach, every recipe passed the order's check, and no par was worse than
  working from the foot up.
