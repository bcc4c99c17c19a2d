# Trim the Spinning Pot

This is a puzzle at a potter's wheel, and it runs in a browser. Each of nine customers brings an
outline, and you get a thick blank of clay and three oddly shaped steel scrapers, called ribs. You
turn and slide a rib until its edge suits part of the outline, and then press it into the clay. The
aim is to reach the outline in as few presses as you can, without cutting inside it, which is a
*gouge*. The pot that you really made is then fired and shelved. You can also draw orders of your
own.

## Make a first pot

You need Stet, and Node 22.15 or later. Run this, and open http://127.0.0.1:8080.

    stet run --watch

A first visit opens at the Tea cup.

1. Press H for a hint, which places a rib, and then P to press it in. "On the line" goes to 69%.
2. Press H and P again. It goes to 100%, and the whole outline is green.
3. Press G to glaze the pot. The verdict is "Fine work", and the shelf says "2 of 27 stars".

For the third star, choose "Try again" and place the ribs yourself. Drag anywhere to slide a rib,
and turn it by its knob or the mouse wheel, until a long stretch of the outline turns gold.

| Key | What it does |
|-|-|
| Up, Down | Slides the rib up or down |
| Left, Right | Slides it in or out |
| A, D | Turns it left or right |
| F | Flips it |
| S | Moves it to the line |
| 1, 2, 3 | Picks a rib |
| P | Presses it in |
| Z, Y | Undoes or redoes a press |
| H | Gives a hint |
| G | Glazes the pot |

The ? button lists these too. They do nothing on the drawing board, or after a firing.

## Rules that must always hold

1. Clay is a whole-number radius at each height, and a press never increases one.
2. The gouge warning appears whenever the rib would cut inside the outline.
3. Every order, whether it's one of the nine, drawn or reloaded, can be made with its own three ribs
   in par presses.
4. Redo never cuts inside the outline.
5. A redone press cuts and counts just as it would if you made it by hand.
6. Redo only makes a press that you've made and undone on this blank.
7. Adding, making or removing one order never changes another, or its pot.
8. A changed drawing is never dropped unless you choose that.

## The game in detail

### Trimming

- Clay has a row for each millimeter of height, and radii are in tenths of a millimeter. A row is
  *on the line*, and green, when it's 0 to 2 mm outside the outline. Thicker clay is shaded. A pot
  is finished, at 100%, when every row is on the line.
- A press leaves the curve of the rib's *edge*, the side that faces the clay, and changes nothing
  else. It isn't counted if it takes no clay.
- A rib never enters the *core*, which is the 5 mm round the axis, and goes at most 125 mm out.
- A rib stops on the outline. Only a drag that goes more than 9 mm too far takes it across, or Left
  when it's already resting there.
- The banner over the wheel says what a press would do, and whether the pot is gouged or finished.
  It's hidden only while a cut plays, and moving the rib or undoing ends that.
- With the warning, the Press button changes, and red marks the clay that would be gouged. The rib
  shows through the red. A slight gouge's mark spreads up to 1.2 mm into the pot, so that it can be
  seen, and an earlier gouge is paler.
- An order's *recipe* is the list of presses that hints give, and *par* is its length. The recipe
  finishes any pot that hasn't been gouged, so there are no dead ends.
- A finished pot earns one star, or two if it's within two presses of par. Par without a hint earns
  three. A gouged or unfinished pot can be glazed too, and earns none.
- A hint counts even if you undo its press, and Redo neither is a hint nor forgives one. A new blank
  does forgive it, since learning a shape and then placing it by hand is fair play.
- A half-trimmed pot isn't saved, so the browser asks before you leave one. A pot whose presses have
  all been undone counts as not begun, so nothing asks before it's scrapped.

### Undo and Redo

To put an early press right, undo back to it, make a better one, and redo the rest.

- Undo takes a press back, and leaves the rib where it is. That press then waits to be redone, and
  the one that you undid last is next. With none waiting, Redo is dimmed and does nothing.
- Redo holds that press's rib just as it was held, and presses it into the clay as it now stands.
  The rib stays there, the press can be undone again, and you needn't wait for a cut to play out. If
  it would take no clay now, the rib still goes there, and that press is used up.
- If it would gouge, Redo only holds the rib, and the usual warning appears. That press still waits,
  however often you ask. The button turns red beforehand, with a warning sign. This can happen to a
  press that was harmless when you made it, inside a deeper gouge that's now gone.
- A fresh press that takes clay, even by "Press anyway", replaces the next one that's waiting. The
  rest still wait.
- Moving the rib, a hint, the drawing board and "Keep trimming" leave the waiting presses alone. Any
  new blank clears them, and so does firing. They aren't saved.

### The shelf

- The shelf is saved in the browser. It keeps an order's pot with the most stars, and then the
  fewest presses. Between two with no stars, only "On the line" counts. The newer pot wins a tie.
- The verdict says whether the shelf took the pot or kept a better one, and follows what other tabs
  do. If the order is removed, or the saved shelf is cleared or damaged meanwhile, it says that the
  pot isn't there. Choosing a glaze changes the shelf only if that very pot is on it.
- If the browser has no room to save a pot, it stays on the shelf until you leave. The page says
  that it couldn't be saved, and the browser asks first.
- Every saved pot that can be read is shown and kept. An order whose pot can't be read, or is of the
  wrong height, counts as not made. Text that isn't JSON has no pot that can be read.
- If anything can't be read, a line by the shelf says so for the rest of the visit. The next save
  first sets the old text aside in storage, as `shelf.unread`, then `shelf.unread.2` and so on.

### Drawing an order

"Draw an order" opens a board with the marks and ribs of the order that's on the wheel. Drag, add or
delete marks, or type their numbers, and the pot follows. Pressing its outline adds a mark there.
Cancel or Escape leaves the wheel as it was.

- There are 2 to 14 marks, in whole millimeters. The lowest is at height 0, each is at least 5 mm
  above the last, and the highest is at 40 to 175 mm. They count by height, however they're listed.
- The outline stays 8 to 70 mm from the axis, between the marks too.
- An order has three different ribs, and a name of 1 to 20 characters. Outer spaces are dropped, and
  an accented letter or an emoji is one character. Names may repeat.
- A dragged mark stops at those limits, and a new one goes where there's room. Every mark with a
  height is a neighbor, whatever its radius. While any height is missing or isn't whole, a drag only
  moves a mark in and out.
- "Surprise me" draws new marks, for an order that's within the limits and has a par of 3 to 6.
- "Take the order" refuses a drawing that breaks a limit, and says which. It also refuses one with a
  height that no press can bring onto the line without a gouge, marks every such stretch, and names
  the lowest. A refusal saves nothing, and keeps the drawing. Any other is taken if there's room.
- Par is never more than you'd need by working from the foot up, with each press finishing the
  longest unbroken stretch that it can. You might beat it, since the search follows only the 64 most
  advanced ways at each press. The same marks and ribs give the same par, in whatever order you
  chose the ribs.
- A drawing is *changed* while its name, ribs or marks differ from what the board opened with, or
  from the last surprise since then. Outer spaces don't count, nor does the order of the ribs or the
  marks. Only while it's changed, "Surprise me" and Escape first ask "Scrap this drawing?", and the
  browser asks before you leave. Escape at that question keeps the drawing. Cancel never asks.
- An edit clears a refusal. Both an edit and that question call off an answer that's still to come.

### Your own orders

- An order that's taken is saved, even if you keep trimming the pot that's on the wheel. It never
  changes, so drawing from it makes another.
- Up to 12 stand under "Your own orders", oldest first, with their own tally. With 12, the board
  asks you to remove one, and lets you do so without losing the drawing.
- They follow all of the nine's rules, and begin in Celadon. "Next order" goes round yours, or round
  the nine.
- Removing one takes its pot too, once you confirm. If it was on the wheel, the order that the page
  would open with takes its place, which is always one of the nine.
- If another tab removes it, a pot that you've begun stays on the wheel, but can't go on the shelf.
  "Next order" then goes to the first of your own, if you have one. Any other new blank in its place
  is for the order that the page would open with.
- They're saved with the shelf, each with its recipe. One that can't be read, breaks a limit or
  isn't made by that recipe is treated as an unreadable pot is, and its pot isn't shown. A tab that
  still runs the version from before own orders refuses to save, and doesn't drop them.

### The window

- The wheel, the banner and the tools fit in the window together, with Redo beside Undo. In a short
  window, the tools are beside the wheel. Where the wheel is narrow, the verdict is above the pot,
  which moves or shrinks to make room.
- The banner covers neither the pot nor the knob, though it may cover the top of a rib that's at the
  rim. No control covers the banner, and the verdict doesn't cover the pot.
- If the browser resets its graphics, every picture is painted again as soon as they're back, and no
  work is lost.

### Limits

- Stet's pages are experimental, and this one has only been tried in Chromium.
- The letter keys need a Latin keyboard layout.
- The board needs a window of at least 320x480, 568x320 or 740x300. At 320x480, the wheel and its
  tools aren't all in view at once.
- Undo remembers the last 1,000 presses.
- A tab whose save has failed can't save again until it's reloaded, if another tab saves first.
- Two tabs that save at the same instant may lose a pot.

## What's proved, and what's only tested

    stet prove
    stet test            # needs Chromium too
    stet test --scripts  # also tries the built site, with Python 3

**Rules 1, 2, 4, 5 and 7 are proved,** and so is rule 3 for the nine. Each order of your own is
checked against rule 3 whenever it's added or read, and that check is proved. These are proved too:

- A press leaves the right clay and count, and only one that's warned of can gouge. The red mark,
  the stars, 100%, and the banner's words for a gouged or finished pot are worked out correctly.
- A rib that's less than 125 mm out crosses the outline only as described. For a rib that's in
  reach, the banner is right about whether it can go further in.
- A player can hold the rib as each recipe says, on the outline or against the core, and no recipe
  has a dead end.
- One press, Undo or Redo changes the pot and the waiting presses as described. Moving the rib, a
  hint and time passing change neither, and none of these forgives a hint. A new blank or a firing
  leaves no press waiting.
- A rib's edge slides with it, and the rib is drawn from the position that it cuts from. A fired pot
  has the shape that you made, and is drawn from that.
- The shelf keeps the better pot, the verdict's account of that is true, and a glaze changes only
  its own pot. The shelf holds at most 12 own orders, whatever is in storage, and takes any new one
  that passes the check while there's room.
- A drawing is refused for a limit exactly when it breaks one. A surprise is checked against its
  rules every time.

The proofs are about what the page is meant to show, and the shelf as this tab knows it. Those of
the steps at the wheel rely on Stet's experimental model of a page, and that of Undo assumes that it
remembers at least one press.

**Rules 6 and 8 are only tested,** against plain models, through random keys and edits. So is all
that follows:

- Page tests check what the page really shows, what each key, button and drag does, and that it
  doesn't panic. After every event, they check that the rib is in reach, and that the wheel and the
  kiln agree with the order. They also cover runs of Undos, saving, damaged shelves and two tabs.
- Slow models check a rib's edge at every flip and angle, a dragged mark, and the planner's pars and
  refusals on 13 drawings. A full search shows that none of the nine's pars can be beaten.
- Examples check the curve through the marks, the counting of a name's characters, and "On the line"
  below 100%, which ranks the pots that have no stars. They also show that a rib stops on the
  outline and not short of it, that hints finish a pot, that a good drawing gets a recipe, and that
  a surprise is soon found.
- The layout is tried in 64 sizes of window, which layout.tests lists, and the pictures are read at
  sample pixels. Each of the nine is made at par on the page with a mouse, and the Tea cup by keys.
- The scripts in test/ read the banner's real colors, check which presses start a scrape, and time
  the largest drawings, which take about half a second. One resets the graphics, and finds every
  picture back within three frames. Its GPU is only software, and no real one has been tried.

The ribbons' shapes and the kiln are only checked by eye, and nobody has listened to the sounds.

## The code

The page is in site/src, and begins at app.stet.

| Where | What it holds |
|-|-|
| rules/ | The game's types and functions, with most of the claims and no vars or views |
| wheel.stet | The pot and the rib, and each step of trimming, with Undo and Redo |
| kiln.stet | Glazing and firing |
| storeroom.stet | The saved shelf |
| workshop.stet | Starting and removing an order, which takes those three together |
| board.stet | The drawing board and its states |
| keys.stet, hand.stet, pencil.stet | The keys, and the pointer on the wheel and the board, by way of grip.stet |
| views/, paint/, audio.stet | The markup, the pictures and the sounds |
| stage.stet | Fitting the picture into the room that the styles leave beside the words |

In rules/, what's typed on the board (board_fields.stet) becomes a drawing (drawing.stet), whose
marks give an outline (curve.stet). planner.stet finds its recipe in a worker, and own_order.stet
checks that. To add an order to the nine, put it in book.stet, and get its recipe from
`shortest_recipe` in search.tests.

A module's tests are beside it, and redo.tests, layout.tests and views/own_orders.tests cover what
spans several. The page tests share the helpers in player.tests, drafter.tests and canvases.tests.
Claims, tests and slow models state their own numbers and sentences, and don't borrow the code's.

The page uses Stet's look, icons, dialog, tooltips, shortcuts and extra/undo. It leaves out these
parts that might have fitted:

- extra/undo's own redo brings back an old pot, and is forgotten at a fresh press. Ours cuts the
  clay as it now stands, so rules/press_log.stet keeps the waiting presses beside that history.
- extra/gestures pans and zooms, but doesn't turn things.
- extra/data_table sorts and filters records, and its grid edits a cell at a time. The marks are a
  short form, whose fields are always open and redraw the pot at each key.
- extra/zoomable would take the drags that move marks, and the whole sheet is always in view.
- widgets/tabs would take the arrow keys from the rib, and a rib has no panel to show.
- widgets/toasts shows passing notices, and the gouge warning has to last as long as the danger
  does.
