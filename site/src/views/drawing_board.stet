// The dialog in which the player draws an order.
import browser
import icons { Icon }
import widgets/dialog
import ../board { Refusal }
import ../rules/board_fields { Entry }
import ../rules/drawing {
  Fault, fewest_marks, highest_rim, least_rise, longest_name, lowest_rim, most_marks, narrowest,
  widest,
}
import ../rules/ribs { Rib }
import ../storeroom
import ../workshop
import ./rib_shape { RibShape }
import ./sheet { DrawingSheet }

pub view DrawingBoard() {
  // A browser lets a dialog refuse only one Escape in a row. After that, one press would close both
  // the board and its question, so the board hears that key itself. It leaves it to the browser
  // while a removal is being asked about.
  task hear_escape {
    run while not workshop.remove_order.running

    document.on_keydown(key => {
      if key.key != "Escape" or key.is_composing { return }
      key.prevent_default()
      board.escape()
    }, capture: true)

    await sleep(forever)
  }

  // A stray click outside an AlertDialog doesn't close it, and so doesn't lose the drawing.
  // `on.close` hears the browser's other ways out, such as a phone's Back. The `tabindex` lets the
  // board take the focus when a control that had it goes.
  <dialog.AlertDialog
    class="board"
    tabindex="-1"
    aria-label="The drawing board"
    on.close={board.escape()}
  >
    <header>
      <h2 tabindex="-1" autofocus>"The drawing board"</h2>
      <button on.click={board.surprise_me()}><Icon name={icons.sparkles}/>"Surprise me"</button>
    </header>
    <DrawingSheet/>
    <div class="fields">
      if storeroom.shelf.is_full() { <MakeRoom/> }
      <label>
        "Name"
        <input autocomplete="off" value={board.fields.name} on.input={board.set_name(value)}/>
      </label>
      <RibChoice/>
      <Marks/>
    </div>
    <footer>
      <Answer/>
      <button class="large" on.click={board.cancel()}>"Cancel"</button>
      <button class="large primary" on.click={board.take_order()}>"Take the order"</button>
    </footer>
  </dialog.AlertDialog>
}

// The shelf is behind the board, and closing that to reach it would lose the drawing.
view MakeRoom() {
  <details>
    <summary>"Choose an order to remove"</summary>
    for order in storeroom.shelf.own_orders() {
      <button class="small" on.click={workshop.remove_order(order)}>
        <span>"Remove {order.title}"</span>
        // Names may repeat.
        <small>"par {order.par()}, {storeroom.shelf.stars_for(order)} of 3 stars"</small>
      </button>
    }
  </details>
}

view RibChoice() {
  <h3>"Ribs " <small>"{board.fields.ribs.size} chosen, and an order has 3"</small></h3>
  <div class="ribs" role="group" aria-label="The order's ribs">
    for rib in Rib.all {
      <button
        class="ghost"
        aria-pressed={board.fields.ribs.has(rib)}
        on.click={board.toggle_rib(rib)}
      >
        <RibShape rib={rib}/>
        {rib.label}
      </button>
    }
  </div>
}

view Marks() {
  <h3>"Marks " <small>"{fewest_marks} to {most_marks}, in whole millimeters"</small></h3>
  <p class="advice">"Drag them on the drawing, or press its outline to add one."</p>
  <div class="mark heads" aria-hidden="true">
    <span></span><span>"Height"</span><span>"Radius"</span>
  </div>
  <ol id="marks" tabindex="-1" aria-label="Marks">
    for index, entry in board.fields.entries { <MarkRow index={index} entry={entry}/> }
  </ol>
  <button
    class="add"
    disabled={not board.can_add}
    on.click={Window.focus("height-{board.add_mark(board.fields.spare_place())}")}
  >
    <Icon name={icons.plus}/>
    "Add a mark"
  </button>
}

view MarkRow(index: Int, entry: Entry) {
  <li class="mark" class.chosen={board.chosen == entry.id} on.focusin={board.choose(entry.id)}>
    <span class="pin" aria-hidden="true">"{index + 1}"</span>
    <input
      id="height-{entry.id}"
      type="number"
      inputmode="numeric"
      aria-label="Mark {index + 1} height"
      value={entry.height}
      on.input={board.set_height(index, value)}
    />
    <input
      type="number"
      inputmode="numeric"
      aria-label="Mark {index + 1} radius"
      value={entry.radius}
      on.input={board.set_radius(index, value)}
    />
    <button
      class="ghost icon"
      aria-label="Delete mark {index + 1}"
      disabled={not board.can_delete}
      on.click={board.delete_mark(entry.id)}
    >
      <Icon name={icons.trash}/>
    </button>
  </li>
}

// A screen reader needs this to stay in place while its words come and go.
view Answer() {
  <div id="answer" role="status">
    if board.state is :planning(_) {
      <p><span class="spinner"></span>"Trying the ribs against your outline…"</p>
    }
    if board.state is :inventing { <p><span class="spinner"></span>"Thinking of a pot…"</p> }
    if board.refusal is some(refusal) { <p class="refusal">{wording(refusal)}</p> }
    if storeroom.shelf.is_full() { <p class="refusal">"Remove one of your orders first."</p> }
  </div>
}

fn wording(refusal: Refusal) -> Text {
  match refusal {
    :not_whole => "Each mark needs a height and a radius, in whole millimeters."
    :breaks(fault) => limit(fault)
    :out_of_reach(stretches) => "These ribs can't reach the outline {stretches[0].heights()}."
  }
}

fn limit(fault: Fault) -> Text {
  width = "The outline has to stay {narrowest} to {widest} mm from the axis."
  rise = "Each mark has to be at least {least_rise} mm above the last"
  match fault {
    :mark_count => "There have to be {fewest_marks} to {most_marks} marks."
    :foot => "The lowest mark has to be at height 0."
    :rim => "The highest mark has to be at {lowest_rim} to {highest_rim} mm."
    :crowded(lower, upper) => "{rise}, but two are at {lower} and {upper} mm."
    :too_narrow(height) => "{width} It's too narrow at {height} mm up."
    :too_wide(height) => "{width} It's too wide at {height} mm up."
    :ribs => "Choose three different ribs."
    :name => "The name has to have 1 to {longest_name} characters, without outer spaces."
  }
}
