# Trim the Spinning Pot

A puzzle at a potter's wheel. Each of nine customers brings an outline, and you get a thick blank
and three oddly shaped steel ribs. Trim the clay to the outline in as few presses as you can. The
pot that you really made is then glazed and fired, and your shelf keeps your best for each order.
You can also draw orders of your own.

    stet run --watch    # serves it at http://127.0.0.1:8080
    stet test           # needs Node 22.15 or later, and Chromium
    stet test --scripts # also tries the built site in Chromium, with Python 3
    stet prove

It's written in Stet, whose pages are experimental. It has only been tried in Chromium.

## How to play

- **Drag** anywhere to slide the rib. It rests on the outline unless you force it through.
- **Turn** it by its knob or the mouse wheel, flip it, or pick another, until a long stretch of
  the outline turns gold. Red marks the clay that a press would gouge, and the rib shows through
  it. A slight gouge's mark spreads up to 1.2 mm into the pot, so that it can be seen. An earlier
  gouge is paler.
- **Press.** The outline turns green where the clay is no more than 2 mm outside it, and the rest
  stays shaded. Undo takes a press back, and leaves the rib where it is. Redo makes it again.
- **Glaze.** A pot that's green all over earns one star, or two if it's within two presses of par.
  Par without a hint earns three. A gouged or unfinished pot can be glazed too, and earns none.
  A hint counts even if you undo its press. A new blank forgives it, since learning a shape and then
  placing it by hand is fair play.

The ? button lists the keys. The shelf is saved in the browser, but a half-trimmed pot isn't, so
the browser asks before you leave one. In a short window, the tools are beside the wheel. Where the
wheel is narrow, the verdict is above the pot, which moves or shrinks to make room. If the browser
resets its graphics, every picture is painted again as soon as they're back, and no work is lost.

## Redo

To put an early press right, undo back to it, make a better one, and redo the rest.

- Each press that you undo waits to be redone, and the one that you undid last is next.
- **Redo,** or Y, takes up that press's rib, holds it just as it was held, and presses it into the
  clay as it now stands. The rib stays there. You needn't wait for a cut to play out.
- It counts as one press, and can be undone again. If it would take no clay now, the rib still goes
  there, but nothing is counted, and that press is used up.
- A press that you make afresh takes the place of the next one that's waiting, and the rest still
  wait. One that takes no clay replaces nothing.
- Moving the rib, a hint, the drawing board and "Keep trimming" leave the waiting presses alone. Any
  new blank clears them, and so does firing. They aren't saved, and a pot whose presses have all been
  undone counts as not begun, so nothing asks before it's scrapped.
- With none waiting, the button is dimmed. Y does nothing then, or on the board, or after a firing.
- Redo isn't a hint, and doesn't forgive one.
- If the next press would gouge, Redo takes up the rib and holds it, but doesn't press. The banner
  and the red mark then warn as usual. That press still waits, however often you ask, until "Press
  anyway" or another fresh press takes its place.
- The Redo button turns red beforehand, with a warning sign. The press can be one that was harmless
  when you made it, inside a deeper gouge that's now gone.

Three rules always hold. Redo never cuts inside the outline. A redone press cuts and counts just as
it would if you made it by hand. Redo only makes a press that you've made and undone on this blank.

## The shelf

- It keeps an order's pot with the most stars, and then the fewest presses. Between two with no
  stars, only the "On the line" figure counts. The newer pot wins a tie.
- The verdict says whether the shelf took the pot or kept a better one, and follows what other tabs
  do to it. If its order is removed, or the saved shelf is cleared or damaged meanwhile, it says
  that the pot isn't there. Choosing a glaze changes the shelf only if that pot is on it.
- If the browser has no room to save a pot, it stays on the shelf until you leave. The page says
  that it couldn't be saved, and the browser asks first.
- Every saved pot that can be read is shown and kept. An order whose pot can't be read, or is of the
  wrong height, counts as not made. Saved text that isn't JSON has no pot that can be read.
- If any of it can't be read, a line by the shelf says so for the rest of the visit. The next save
  first sets the old text aside in storage, as `shelf.unread`, then `shelf.unread.2` and so on.

## Your own orders

**Draw an order** opens a board with the marks and ribs of the order that's on the wheel. Drag, add
or delete marks, or type their numbers, and the pot follows. Pressing its outline adds a mark there,
and a drag stops at the limits. The wheel's keys do nothing meanwhile, and Cancel or Escape leaves
the wheel as it was.

A drawing is *changed* while its name, ribs or marks differ from what the board opened with, or from
the last surprise since then. A name's outer spaces don't count, nor does the order of the ribs or
of the list of marks. While it's changed, "Surprise me" and Escape first ask "Scrap this drawing?",
and the browser asks before you leave. Escape at that question keeps the drawing, and the question
calls off an answer that's still to come. Cancel never asks, and nothing asks about an unchanged
drawing.

- A dragged mark stops 5 mm short of its neighbors, and a new one goes where there's room. Every
  mark with a height is a neighbor, whatever its radius. While any height is missing or isn't whole,
  a drag only moves a mark in and out.
- There are 2 to 14 marks, in whole millimeters. The lowest is at height 0, each is at least 5 mm
  above the last, and the highest is at 40 to 175 mm. They count by height, however they're listed.
- The outline stays 8 to 70 mm from the axis, between the marks too.
- An order has three different ribs, and a name of 1 to 20 characters. Outer spaces are dropped, and
  an accented letter or an emoji is one character. Names may repeat.
- **Surprise me** draws one that's within the limits, and has a par of 3 to 6.
- **Take the order** refuses a drawing that breaks a limit, and says which. It also refuses one with
  a height that no press can bring onto the line without a gouge, marks every such stretch, and
  names the lowest. A refusal saves nothing, and keeps the drawing. Any other is taken if there's
  room. Changing the drawing clears a refusal, and calls off an answer that's still to come.
- Par is the length of the recipe that hints give. It's never more than you'd need by working from
  the foot up, with each press finishing the longest unbroken stretch that it can. **It may not be
  the fewest possible,** so you might beat it: the search follows only the 64 most advanced ways at
  each press. The same marks and ribs give the same par, in whatever order you chose the ribs.
- An order that's taken is saved, even if you keep trimming the pot that's on the wheel. It never
  changes, so drawing from it makes another.
- Up to 12 stand under "Your own orders", oldest first, with their own tally. They follow all of the
  nine's rules, and begin in Celadon. "Next order" goes round yours, or round the nine.
- With 12, the board asks you to remove one, and lets you do so without losing the drawing.
- Removing one takes its pot too, once you confirm. If it was on the wheel, the order that the page
  would open with takes its place, which is always one of the nine.
- If another tab removes it, a pot that you've begun stays on the wheel, but can't go on the shelf.
  "Next order" then goes to the first of your own, if you have one. Any other new blank in its place
  is for the order that the page would open with.
- They're saved with the shelf, each with its recipe. One that can't be read, breaks a limit or
  isn't made by that recipe is treated as an unreadable pot is, and its pot isn't shown. A tab
  that still runs the version from before own orders refuses to save, and doesn't drop them.

Three rules always hold. Every order that you're offered, drawn or reloaded, can be made with its
three ribs in par presses. Adding, making or removing one order never changes another, or its pot. A
changed drawing is never dropped unless you choose that.

## Limits

- The letter keys need a Latin keyboard layout.
- The board needs a window as large as those that are tested. The smallest are 320x480, 568x320 and
  740x300.
- A tab whose save has failed can't save again until it's reloaded, if another tab saves first.
- Two tabs that save at the same instant may lose a pot.

## The rules

Clay has a row for each millimeter of height, and each row's radius is a whole number of tenths of
a millimeter. A rib's *edge* is the side that faces the clay, with a radius for each row that it
covers. The *core* is the 5 mm round the axis, where no rib goes. An order's *recipe* is the list of
presses that hints give, and par is its length.

**Proved of the clay, whatever its shape and the edge's:**

- A press never increases a radius, and never cuts into the core. It leaves the edge's curve where
  that meets clay, and changes nothing else. One that takes no clay isn't counted.
- An edge slides with its rib, and keeps its curve.
- The banner warns of a gouge exactly when the rib in hand would cut inside the outline, and only
  such a cut can gouge a pot.
- The red mark is worked out as just the clay that the press would take from inside the outline.
  There's some exactly when the banner warns.
- With no warning to give, the banner calls a pot gouged or finished exactly when it is.
- It says that a rib stops short only if it can go further in: Left and "To the line" both move it.
  It says that a rib can't go any further in, which happens at the core, only if neither does. This
  is for a rib that's in reach, and that it always is in reach is only tested.
- "On the line" is 100% exactly when the pot is finished, with every row from 0 to 2 mm outside the
  outline.
- A pot earns stars exactly when it's finished. It earns at least two exactly when it's also within
  two presses of par, and three when it's within par with no hint.

**Proved of the shelf:**

- When you fire a pot, the shelf keeps the better of that and the order's old one, ranked as above.
  So it loses a pot only to one that's at least as good. A pot whose order has been removed changes
  nothing.
- The verdict says that a pot goes on the shelf exactly when it and its order are there. Straight
  after a firing, it says that your better pot stays exactly when the old one was better.
- A new glaze changes only the glaze of that very pot, and nothing if the pot isn't on the shelf.
- Adding an order, removing one, or firing or glazing a pot changes no other order or pot. A removal
  takes the order's own pot, and a pot never brings an order back.

**Proved of a rib that ends up less than 125 mm from the axis,** which is as far as it goes:

- Sliding it up or down by key, turning it, flipping it or picking another never takes it across the
  outline. A key that slides it in does so only if it was already resting there.
- A drag takes it across only by force: it never leaves it across by 9 mm or less.

**Proved of the nine orders:**

- Each can be made with its own three ribs, by its recipe.
- A player can hold the rib just as the recipe says, resting on the outline. Nothing stops you from
  picking it, flipping it, turning it or dragging it to that place.
- There are no dead ends: the recipe also finishes any pot of that order that hasn't been gouged.

**Proved of your own orders:**

- A drawing is refused for breaking a limit exactly when it breaks one. Working out the curve through
  the marks, and trimming and counting a name's characters, are only tested.
- An order is checked whenever it's added or read from storage. It passes only if it's within the
  limits, and its recipe makes it with its own ribs in par presses, with no dead ends. A player can
  hold each press, which rests on the outline or against the core. That a good drawing gets a recipe
  that passes is only tested.
- The shelf takes an order exactly when it passes, isn't there already, and you have fewer than 12.
  It then stands last. Whatever is in storage, the page reads at most 12 from it. They all pass, and
  none shares its place on the shelf with another order.
- "Surprise me" checks its drawing every time: it passes, has a par of 3 to 6, and has other marks
  than those on the board. That it soon finds one is only tested.

**Proved of each step at the wheel, one step at a time:**

- A press cuts with the rib that's in hand. Moving the rib, a hint and time passing change neither
  the pot nor the presses that wait to be redone.
- Moving the rib or undoing ends a cut that's playing.
- A hint that moves the rib counts against the third star. No move, press, Undo, Redo or pause
  forgives it, and Redo isn't a hint.
- Undo never moves the rib. Straight after a press, it brings back the pot from before, and that
  press is the next to be redone. This assumes that Undo remembers at least one press. It's set to
  remember the last 1,000.
- Redo never takes clay from inside the outline, even of a pot that's already gouged.
- Redo holds the rib as the next waiting press was held. If that would gouge, the pot and the
  waiting presses stay as they were, and its button warns of exactly that beforehand. Otherwise it
  leaves the same clay and count as a press by hand, and uses up just that press. With none waiting,
  it changes neither pot nor rib.
- A fresh press replaces the next that's waiting exactly when it takes clay. A new blank has nothing
  to undo or redo, and firing leaves nothing to redo.
- The pot that's fired has the shape that you trimmed, and its stars allow for any hint.
- While you aim, the rib is drawn from the same position that its cut is forecast from. During a
  firing, the pot is drawn from no shape but the one that was fired.

**Where the proofs stop:**

- They cover what the banner, the verdict, the buttons and the picture are *meant* to show. What the
  page really shows, and which key or button takes which step, are only tested.
- They begin from a rib's edge. Working that out from its shape and angle is only tested, against a
  plain model, for every rib, flip and angle.
- They're about the shelf as this tab knows it. That it's saved, that it follows other tabs, and that
  reading it loses no sound pot or order, are only tested. So is any "On the line" figure below 100%,
  which ranks the pots that have no stars.
- They don't follow a whole run of Undos and Redos. So it's only tested that several Undos go back
  in order, and that Redo only makes a press that you've made and undone on this blank.
- The steps at the wheel are those now in workshop.stet and paint/scene.stet. Their proofs rely on
  Stet's experimental model of a page.
- That the page never panics is only tested.

**Only tested:**

- After every event of every page test, there's no gouge to warn of while a cut plays, the rib is
  one of the order's and in reach, the order can be made, the pot has its outline, and the kiln
  holds that pot with its grade, with no press waiting.
- The banner, the Press button and the red mark all warn of a gouge, and the banner is in view on a
  phone and a laptop. The warning, the figures and the saved pot follow a plain model through
  random keys. The advice is hidden only while a cut plays.
- Undo and Redo follow a plain model through random keys: the rib, the figures, the saved pot,
  whether the button is dimmed or warns, and the banner when Redo stops short. Redo's ribbon, its
  place beside Undo in all 64 windows, and that the board and the dialogs leave the waiting presses
  alone.
- The banner's letters stand out from a red ground. A page test can't read an element's colors, so
  plain `stet test` checks only the `.alarm` rule's text, and would miss a rule that overrides it.
  test/banner_colors.py reads the real colors from screenshots, in three sizes of window.
- The wheel, the banner and the tools fit in sixty sizes of window, with no control over the banner.
- In those and four more, for all nine orders and the smallest and largest that you can draw, the
  banner covers neither the pot nor the knob, and the verdict doesn't cover the pot. The banner may
  still cover the top of a rib that's at the rim.
- Each of the nine is made at par on the page with a mouse, and no hint. By keys, only the tea cup
  is made on the page, and the rest against the rules.
- None of the nine's pars can be beaten. A test searches every rib, flip, angle and height.
- The planner, against a slow model that presses every rib at every flip, angle and height. On 13
  drawings, it refuses just the rows that the model can't reach, or else has a par that's no more
  than working from the foot up takes, even with the luckiest choice among equal stretches. Hints
  finish those in just par presses, and each of the nine, drawn again, gets its own par.
- The board: its refusals and red marks, its dragging by mouse and finger, drawing by keys alone,
  its fit in all 64 windows, asking before a removal, and what two tabs do to each other's orders.
  test/order_in_time.py times the largest drawings in Chromium, where they took half a second.
- Where a dragged or added mark goes, whatever has been typed for the others. A drag is compared
  with a slow model.
- That the board asks exactly when its drawing is changed, and drops it only if you choose that,
  through random edits, Escapes and surprises.
- That a rib stops on the outline and not short of it, that one at 125 mm is clear of every outline,
  and that a drag goes on from where a key has put the rib.
- That hints finish a pot, the progress below 100%, what Undo restores, and that no two orders share
  a place on the shelf.
- Reading a damaged shelf, its notice, and setting it aside. That the verdict shows the right
  sentence, in one tab or two.
- The page's other controls, its saving, its asking before a reload, and the focus after a firing.
- The drawing, at sample pixels: each rib along the edge that cuts, the shaded excess, a ribbon, the
  glazed pot's shape, where the red ends, the rib under it, and the mark of a 0.1 mm gouge.
- Every picture is back, pixel for pixel, within three frames of a graphics reset.
  test/graphics_reset.py crashes Chromium's GPU process twice, and also wipes each canvas alone. Its
  GPU is only software, and takes a few seconds over those frames. No real one has been tried.

**Only checked by eye** are the ribbons' shapes and the kiln. Nobody has listened to the sounds,
and no test checks that a press or a Redo starts one, or that a Redo that stops short doesn't.

## The code

The page is in site/src. rules/ has the game, with no vars or views, and paint/ draws on the canvas.
workshop.stet holds the state, hand.stet and keys.stet take the input, and views/ has the markup.
board.stet and pencil.stet are the drawing board's state and input, and rules/planner.stet finds a
drawing's recipe, in a worker. stage.stet fits the picture into the room that the styles leave
beside the words. To add an order, put it in rules/book.stet, and get its recipe from
`shortest_recipe` in rules/search.tests.

It uses Stet's look, icons, dialog, tooltips, shortcuts and extra/undo. It leaves out these parts
that might have fitted:

- extra/undo's own redo brings back an old pot, and is forgotten at a fresh press. Ours cuts the clay
  as it now stands, so the waiting presses are a list beside that history.
- extra/gestures pans and zooms, but doesn't turn things.
- extra/data_table sorts and filters records, and its grid edits a cell at a time. The marks are a
  short form, whose fields are always open and redraw the pot at each key.
- extra/zoomable would take the drags that move marks, and the whole sheet is always in view.
- widgets/tabs would take the arrow keys from the rib, and a rib has no panel to show.
- widgets/toasts shows passing notices, and the gouge warning has to last as long as the danger
  does.
