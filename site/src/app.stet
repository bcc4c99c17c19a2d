import icons { Icon }
import widgets/dialog
import widgets/tooltips
import ./audio
import ./board
import ./keys
import ./kiln
import ./views/cabinet { Cabinet }
import ./views/drawing_board { DrawingBoard }
import ./views/help { Help }
import ./views/status { Status }
import ./views/ticket { Ticket }
import ./views/tools { Tools }
import ./views/verdict { GlazeTools, Verdict }
import ./views/wheel { Wheel }

view Page() {
  <main class="workshop dark" on.keydown={keys.handle(event)}>
    <header id="top">
      <h1>"Trim the " <em>"Spinning Pot"</em></h1>
      <MuteSwitch/>
      <Help/>
    </header>
    <Ticket/>
    <div class="stage">
      <Wheel/>
      <div class="overlay">
        if kiln.firing is some(firing) {
          if firing.is_done() { <Verdict piece={firing.piece}/> }
        } else {
          <Status/>
        }
        <div id="clearing"></div>
      </div>
    </div>
    if kiln.firing is some(firing) { <GlazeTools piece={firing.piece}/> } else { <Tools/> }
    <Cabinet/>
    if board.is_open { <DrawingBoard/> }
    <dialog.ConfirmDialog/>
    <tooltips.Tooltips/>
  </main>
}

view MuteSwitch() {
  live label = if audio.is_muted { "Turn sound on" } else { "Turn sound off" }

  <button class="ghost icon" aria-label={@label} data-tip={@label} on.click={audio.toggle()}>
    <Icon name={if audio.is_muted { icons.volume_x } else { icons.volume_2 }}/>
  </button>
}
