// The bench under the wheel: the three ribs, the ways to hold one, and Press.
import icons { Icon }
import ../kiln
import ../rules/aim { Move }
import ../rules/ribs { Rib }
import ../wheel
import ../workshop
import ./rib_shape { RibShape }

pub view Tools() {
  <div class="tools">
    <div class="group" role="group" aria-label="Ribs">
      for rib in wheel.order.ribs { <RibButton rib={rib}/> }
    </div>
    <div class="group" role="group" aria-label="Hold the rib">
      <MoveTool label="Turn left" icon={icons.rotate_ccw} letter="A" move={:turn(1)}/>
      <MoveTool label="Turn right" icon={icons.rotate_cw} letter="D" move={:turn(-1)}/>
      <MoveTool label="Flip" icon={icons.flip_vertical_2} letter="F" move={:flip}/>
      <MoveTool label="To the line" icon={icons.arrow_left_to_line} letter="S" move={:snug}/>
    </div>
    <SecondThoughts/>
    <PressAndGlaze/>
  </div>
}

view SecondThoughts() {
  <div class="group" role="group" aria-label="Second thoughts">
    <Tool
      label="Undo"
      icon={icons.undo_2}
      data-tip="Take back a press"
      data-tip-keys="Z"
      disabled={not wheel.can_undo}
      on.click={wheel.undo_press()}
    />
    <Redo/>
    <Tool
      label="Hint"
      icon={icons.lightbulb}
      data-tip="Places a rib, but costs the third star"
      data-tip-keys="H"
      disabled={wheel.hint is none}
      on.click={wheel.take_hint()}
    />
    <Tool label="New blank" icon={icons.cylinder} on.click={workshop.start_over()}/>
  </div>
}

// The banner only warns once Redo has taken up the rib, so the button does so beforehand.
view Redo() {
  live is_gouge = wheel.redo_would_gouge

  <Tool
    label="Redo"
    icon={if @is_gouge { icons.triangle_alert } else { icons.redo_2 }}
    class.risky={@is_gouge}
    data-tip={
      if @is_gouge { "Gouge! It would cut inside the outline" } else { "Make a press again" }
    }
    data-tip-keys="Y"
    disabled={not wheel.can_redo}
    on.click={wheel.redo_press()}
  />
}

view PressAndGlaze() {
  <div class="group finish">
    <button
      class="large primary"
      class.gouging={wheel.would_gouge}
      data-tip="Press the rib in"
      data-tip-keys="P"
      disabled={not wheel.would_cut}
      on.click={wheel.press()}
    >
      if wheel.would_gouge { "Press anyway" } else { "Press" }
    </button>
    <button
      class="large"
      class.ready={wheel.pot.matches_order()}
      disabled={not kiln.can_fire}
      on.click={kiln.glaze()}
    >
      "Glaze"
    </button>
  </div>
}

view Tool(label: Str, icon: icons.Drawing, ...button) {
  <button class="tool ghost" ...><Icon name={icon}/>{label}</button>
}

view MoveTool(label: Str, icon: icons.Drawing, letter: Str, move: Move) {
  <Tool
    label={label}
    icon={icon}
    data-tip={label}
    data-tip-keys={letter}
    on.click={wheel.move_rib(move)}
  />
}

view RibButton(rib: Rib) {
  <button
    class="tool rib ghost"
    aria-pressed={wheel.pose.rib == rib}
    on.click={wheel.move_rib(:swap(rib))}
  >
    <RibShape rib={rib}/>
    {rib.label}
  </button>
}
