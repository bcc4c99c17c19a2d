# Trim the Spinning Pot

A puzzle at a potter's wheel. Each of nine customers brings an outline, and you get a thick blank
and three oddly shaped steel ribs. Trim the clay to the outline in as few presses as you can. The
pot that you really made is then glazed, fired and put on your shelf.

    stet run --watch    # serves it at http://127.0.0.1:8080
    stet test           # needs Node 22.15 or later, and Chromium
    stet prove

It's written in Stet, whose pages are experimental. It has only been tried in Chromium.

## How to play

- **Drag** anywhere to slide the rib. It rests on the outline unless you force it through.
- **Turn** it by its knob or the mouse wheel, flip it, or pick another, until a long stretch of
  the outline turns gold. Red warns of a gouge.
- **Press.** The outline turns green where the clay is no more than 2 mm outside it, and the rest
  stays shaded. Undo takes a press back.
- **Glaze.** A pot that's green all over earns one star, or two if it's within two presses of par.
  Par without a hint earns three. A gouged or unfinished pot can be glazed too, and earns none.

The ? button lists the keys. The shelf is saved in the browser, but a half-trimmed pot isn't.

## The rules

Clay has a row for each millimeter of height, and each row's radius is a whole number of tenths of
a millimeter. A rib meets it as an *edge*, which gives a radius for each row that the rib covers.

**Proved, for any clay and any edge:**

- A press never increases a radius, and never cuts the pot in two. It leaves the edge's curve
  where that meets clay, and changes nothing else. One that takes no clay isn't counted.
- The advice is a gouge warning exactly when the press would cut some row to inside the outline,
  and only such a press can gouge a pot.
- A pot earns stars exactly when every row is from 0 to 2 mm outside the outline, and three exactly
  when it's also within par and had no hint.
- The piece that's glazed has the radii of the clay that was trimmed.
- Trying an order again never lowers its stars on the shelf.

**Proved, for the nine orders:**

- Each can be made with its own three ribs. The book has a recipe for each, which the build plays out.
- There are no dead ends: that recipe also finishes any pot of the order that hasn't been gouged.

**Only tested:**

- Working out the edge from a rib's shape, angle and place, and which rows it covers. All of the
  proofs begin from that edge.
- That no par can be beaten. A test searches every rib, flip, angle and height.
- How a rib rests on the outline, the hints, and the line between one star and two.
- The page: its controls, figures and saving, and that it shows the warning. The drawing is checked
  at a few pixels, and the ribbons and the kiln only by eye. Nobody has listened to the sounds.

## The code

Everything is in site/src. rules/ has the game, with no vars or views, and paint/ draws on the
canvas. workshop.stet holds the state, hand.stet and keys.stet take the input, and views/ has the
markup. To add an order, put it in rules/book.stet, and get its recipe from `shortest_recipe` in
rules/search.tests.

It uses Stet's look, icons, dialog, tooltips, shortcuts and extra/undo. It leaves out three parts
that might have fitted:

- extra/gestures pans and zooms, but doesn't turn things.
- widgets/tabs would take the arrow keys from the rib, and a rib has no panel to show.
- widgets/toasts shows passing notices, and the gouge warning has to last as long as the danger does.
