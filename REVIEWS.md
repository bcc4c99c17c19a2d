# Reviews

## 2027-01-08, at 8a866de

One small bug, in the banner's advice. I found no lost pot, wrong grade or panic.

### The bug

**The banner says that a rib stops short when it can't go any further in.**

- **Input:** choose the Plum vase. Hold Up until the Fin stops, at 175 mm. Press D five times, and S.
- **The right answer:** some other advice. README.md says that the banner calls a rib short of the
  line only if there's room to move it in, and called that proved.
- **What it did:** the banner says "This takes clay, but stops short of the line." Left and "To the
  line" both leave the rib at 25.1 mm out, and the banner goes on saying so. It also happens above
  the rims of the Bud vase, the Gourd flask and the Candlestick, with each of their ribs, and on an
  own order of (0, 8) and (40, 8). No clay or star is lost by it.

### For the owner to decide

I saw each of these. None breaks a rule that's written down, but each could cost a player something.

1. **Should Redo stop before it gouges?** Tea cup: 3, S, Left, P, Down, P, Z, Z, H, P. The banner
   says "Move the rib to the clay that's still shaded", and Y then gouges the pot, from 69% to 48%.
   The only warning is the red Redo button, which is easy to miss when pressing Y without a pause.
   It shows no words on a touch screen, and Chromium tells a screen reader just "Redo". Undo mends
   the pot.
2. **Should the page ask before it drops the waiting presses?** Prize urn: H P six times, Z six
   times, and New blank, which is two buttons from Redo. All six go, with no question and no way
   back. Putting a first press right always passes through this state. The Redo ticket's case 6
   seems to want it so.
3. **Should it ask before it drops a drawing?** A reload with changes on the board doesn't ask, as
   it does for a half-trimmed pot.
4. **Is it enough that a tab says it couldn't save?** Fill the browser's storage, fire a pot, and
   free the storage. If a second tab saves next, the first can never save that pot. It also stops
   following the second, and still shows an order that was removed there. The second tab's work is
   safe. On a laptop, the notice covers most of the glazes until it's dismissed.

Two other gaps did no harm. Undo goes back 1,000 presses, so after 1,044 it stops at 44. And
README.md says that a tab from before own orders would drop them, but when I left one open (78da9bd),
it said that it couldn't save, and the order and its pot stayed.

### What I tried

All but the last are on the built site, in headless Chromium. I didn't use a real phone or a screen
reader, or listen to the sounds.

- **Redo:** the ticket's cases 1 and 2, a held key, Caps Lock and other modifiers, keys behind
  dialogs, and Enter on a button as it dims. About 8,800 random keys and mouse moves gave no gouge
  without the banner or the red button first.
- **Doing things twice:** double clicks and taps on Glaze, Try again, Next order, Remove and Take
  the order, and Escape in a question over the board.
- **The board:** negative, fractional, half-typed and huge numbers, and names that were wide,
  invisible, right to left, emoji or markup. Of 205 random drawings, each was answered within 1.4 s.
  Hints finished all 130 that were taken in par presses, and so did undoing and redoing them all.
- **Storage:** a shelf that was cut short or empty, pots with odd radii, a repeated order, a huge
  number in a recipe, full or blocked storage, two tabs, and a shelf of twelve tall orders.
- **The planner,** by a test that isn't committed, on 24,000 random drawings. Of those that were
  within the limits and in reach, every recipe passed the order's check, and no par was worse than
  working from the foot up.

## 2027-01-08, at f609874

A second look, where the review above didn't go. I found two bugs, and neither loses a saved pot or
changes a grade. The code hasn't changed since that review, so its bug and its questions stand.

### The bugs

**1. After the browser resets its graphics, the wheel shows clay that's gone, and the shelf looks
empty.** A browser does this when its GPU process or the graphics driver restarts.

- **Input:** make the Tea cup (H P H P, Glaze), and choose Next order. Reset the graphics, and wait
  a few seconds. Then press H P three times, letting each cut play. I reset them with the DevTools
  command `Browser.crashGpuProcess`, in a Chromium started with `--enable-gpu --use-gl=angle
  --use-angle=swiftshader --enable-unsafe-swiftshader --ignore-gpu-blocklist
  --enable-gpu-rasterization`, so that its canvases are on the GPU. It restored every canvas's
  context by itself.
- **The right answer:** a trimmed bowl with one rib, and the cup on the shelf. SPEC.md says that the
  page shades the *remaining* excess, and README.md that every readable pot is shown.
- **What it did:** the banner says "That's the shape!" at 100%, but the clay that was cut away is
  still drawn and shaded. Each rib, knob and ribbon stays wherever it has been, so the wheel fills
  with copies. The room and the pot's lighting are gone. All nine niches are blank, though the cup's
  stars remain, and a board that's open has a blank sheet. Nothing says what happened.
- **Getting it back:** the wheel clears at the verdict, or with another order. The shelf's pictures
  and the lighting come back with a reload, which costs a half-trimmed pot.

**2. A dragged mark drops to the ground while the foot's radius is blank or far too large.**

- **Input:** on the Tea cup, choose Draw an order. Change mark 1's radius from 26 to 85, or erase
  it. Drag mark 2, which is at (19, 38), a little out and up.
- **The right answer:** it follows the pointer, and stays at least 5 mm above mark 1, which is still
  listed at height 0. README.md says that a drag stops at the limits.
- **What it did:** mark 2 jumps to (0, 39), and won't be dragged up. Its old height is lost. With
  85, Take the order then says "Each mark has to be at least 5 mm above the last, but two are at 0
  and 0 mm." Typing the numbers again mends it.

### For the owner to decide

I saw each of these.

1. **Should "Surprise me" ask before it replaces a drawing?** One click replaces the marks, the ribs
   and a typed name, and the board has no undo. Escape also drops a drawing without asking.
2. **Should the keys work on a keyboard that isn't Latin?** With the key events of a Russian layout,
   P and H do nothing, and nor does D with a Hebrew one. The buttons are then the only way.
3. **Should the board work at a high zoom?** In a window of 320x200, which is 1280x800 at 400%, the
   name, the ribs and the marks share a strip 18 pixels tall. At 512x270 it's 57, and 35 after a
   refusal. These are smaller than any window that's tested.
4. **Is it all right that two saves at the same instant lose one?** When two tabs fired different
   orders within 20 ms, one pot was lost each time, and its verdict said that it wasn't on the
   shelf. From 50 ms apart, both were kept. It took a script, and one player could hardly do it.
5. **Where should "Next order" go from an order that another tab removed?** It goes to the first of
   your own, and a test asks for that. README.md says that any new blank is then for the order that
   the page would open with, which is one of the nine. Probably just the sentence needs changing.

### What I tried

All of it is on the built site, in headless Chromium. I didn't use a real phone, a real GPU, a
screen reader or another browser.

- **Hands:** a question opening in the middle of a drag, letting go outside the canvas, a second
  finger, the mouse wheel over a number, and typing on the board as a firing ends. Double clicks or
  taps on New blank, Keep trimming, Draw an order, Cancel and a niche did no harm in nine sizes of
  window. Marks followed a drag in six.
- **Random play:** about 3,400 clicks, taps, keys, drags and changes of size gave no panic. In 4,500
  more steps by key, over the nine, no slide, turn, flip or swap took a rib across the outline, and
  every press did what the banner had said.
- **Sound,** measured but not heard: a press, a Redo and a firing each make one, and a press that
  takes no clay makes none. Ten gouges at once don't clip. Muting survives a reload, but lets a
  sound that has begun play out.
- **The planner's worker:** missing, answered with a web page, 12 s late, and offline. The order was
  taken each time.
- **Tabs:** one that was frozen, and one brought back by the Back button after another had changed
  the shelf. Both caught up, and lost nothing.
- **Text:** names with half an emoji, a NUL, noncharacters or 3,000 accents all survived a reload.
  Radii such as 045, +45 and full-width digits are taken, and 45.0 is refused.
- **Displays:** windows from 1x1 to 3840x2160, and larger default fonts. In high contrast, the gouge
  warning is still plain, but the glazes' swatches and the shelf's empty outlines fade out.
