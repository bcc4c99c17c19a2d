// The button that opens the instructions, and the instructions.
import icons { Icon }
import widgets/dialog
import widgets/shortcuts
import ../keys

pub view Help() {
  var is_open = false

  <button
    class="ghost icon"
    aria-label="How to play"
    data-tip="How to play"
    on.click={@is_open = true}
  >
    <Icon name={icons.circle_question_mark}/>
  </button>
  if @is_open {
    <dialog.Dialog class="help" aria-label="Instructions" on.close={@is_open = false}>
      <h2 tabindex="-1" autofocus>"How to trim a pot"</h2>
      <p>
        "A rib is a steel scraper that leaves its own curve in spinning clay. Drag it to the "
        "outline, and turn it by its knob or the mouse wheel until a long stretch turns gold. "
        "Then press."
      </p>
      <Legend/>
      <p>
        "Get the whole outline green, and glaze the pot for one star. Within two presses of par "
        "earns two stars, and par without a hint earns three. Every side of a rib is different, "
        "so turn it all the way round."
      </p>
      <p>
        "To put an early press right, undo back to it and make a better one. Redo, or Y, then "
        "makes each of the others again, but stops short of one that would gouge."
      </p>
      <shortcuts.Sheet class="keys" commands={keys.commands}/>
      <button class="primary" on.click={@is_open = false}>"Back to the wheel"</button>
    </dialog.Dialog>
  }
}

view Legend() {
  <ul>
    <li class="shaded">"Shaded clay still has to come off."</li>
    <li class="gold">"Gold is what this press would bring to the line."</li>
    <li class="green">"Green is done, with at most 2 mm of clay to spare."</li>
    <li class="red">"Red is a gouge, and no press puts clay back."</li>
  </ul>
}
