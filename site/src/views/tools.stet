// The bench under the wheel: the three ribs, the ways to hold one, and Press.
import icons { Icon }
import ../rules/ribs { Rib }
import ../workshop

pub view Tools() {
  <div class="tools">
    <div class="group ribs" role="group" aria-label="Ribs">
      for rib in workshop.order.ribs { <RibButton rib={rib}/> }
    </div>
    <div class="group hold" role="group" aria-label="Hold the rib">
      <Tool label="Turn left" icon={icons.rotate_ccw} on.click={workshop.move_rib(:turn(1))}/>
      <Tool label="Turn right" icon={icons.rotate_cw} on.click={workshop.move_rib(:turn(-1))}/>
      <Tool label="Flip" icon={icons.flip_vertical_2} on.click={workshop.move_rib(:flip)}/>
      <Tool
        label="To the line"
        icon={icons.arrow_left_to_line}
        on.click={workshop.move_rib(:snug)}
      />
    </div>
    <div class="group mend" role="group" aria-label="Second thoughts">
      <Tool
        label="Undo"
        icon={icons.undo_2}
        disabled={not workshop.can_undo}
        on.click={workshop.undo_press()}
      />
      <Tool
        label="Hint"
        icon={icons.lightbulb}
        disabled={workshop.hint is none}
        on.click={workshop.take_hint()}
      />
      <Tool label="New blank" icon={icons.cylinder} on.click={workshop.start_over()}/>
    </div>
    <div class="group finish">
      <button
        class="large primary"
        class.gouging={workshop.would_gouge}
        disabled={not workshop.would_cut}
        on.click={workshop.press()}
      >
        if workshop.would_gouge { "Press anyway" } else { "Press" }
      </button>
      <button
        class="large"
        class.ready={workshop.pot.matches_order()}
        disabled={workshop.pot.presses == 0}
        on.click={workshop.glaze()}
      >
        "Glaze"
      </button>
    </div>
  </div>
}

view Tool(label: Str, icon: icons.Drawing, ...button) {
  <button class="tool ghost" ...><Icon name={icon}/>{label}</button>
}

view RibButton(rib: Rib) {
  live corners = rib.shape().map(it => "{it.x.round_to(1)},{-it.y.round_to(1)}").join(" ")

  <button
    class="tool rib ghost"
    aria-pressed={workshop.pose.rib == rib}
    on.click={workshop.move_rib(:swap(rib))}
  >
    <svg viewBox="-42 -42 84 84" aria-hidden="true"><polygon points={@corners}/></svg>
    {rib.label}
  </button>
}
