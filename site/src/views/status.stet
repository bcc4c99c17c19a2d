// The line over the wheel that says what a press would do, and warns of a gouge.
import icons { Icon }
import ../rules/advice { Advice, advise }
import ../wheel

pub view Status() {
  live now = advise(wheel.pot, wheel.edge)

  // A screen reader needs the status to stay in place while its words come and go.
  <div role="status">
    <p
      id="advice"
      class.hushed={wheel.is_cutting}
      class.alarm={@now is :would_gouge}
      class.spoiled={@now is :is_gouged}
      class.promising={@now is :gains(_) | :would_finish}
      class.finished={@now is :is_finished}
    >
      if @now is :would_gouge { <Icon name={icons.triangle_alert}/> }
      {wording(@now, wheel.pot.presses)}
    </p>
  </div>
}

fn wording(now: Advice, presses: Int) -> Text {
  match now {
    :would_gouge => "Gouge! The rib would cut inside the outline."
    :is_gouged => "The pot is gouged. Undo, or glaze it as it is."
    :is_finished => "That's the shape! It's ready to glaze."
    :misses_clay if presses == 0 =>
      "Drag the rib to the dashed line, and turn it until its edge fits."
    :misses_clay => "Move the rib to the clay that's still shaded."
    :roughs_out => "This takes clay, but stops short of the line."
    :meets_core => "This takes clay, but the rib can't go any further in."
    :retraces => "This takes clay, but meets the line only where it's green."
    :gains(percent) => "Press here, and {percent}% will be on the line."
    :would_finish => "This press finishes the pot!"
  }
}
