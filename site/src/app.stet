import widgets/dialog
import widgets/tooltips
import ./keys
import ./views/cabinet { Cabinet }
import ./views/help { Help }
import ./views/status { Status }
import ./views/ticket { Ticket }
import ./views/tools { Tools }
import ./views/verdict { GlazeTools, Verdict }
import ./views/wheel { Wheel }
import ./workshop

view Page() {
  <main class="workshop dark" on.keydown={keys.handle(event)}>
    <header id="top">
      <h1>"Trim the " <em>"Spinning Pot"</em></h1>
      <Help/>
    </header>
    <Ticket/>
    <div class="stage">
      <Wheel/>
      if workshop.firing is some(firing) {
        if firing.is_done() { <Verdict piece={firing.piece}/> }
      } else {
        <Status/>
      }
    </div>
    if workshop.firing is some(firing) { <GlazeTools piece={firing.piece}/> } else { <Tools/> }
    <Cabinet/>
    <dialog.ConfirmDialog/>
    <tooltips.Tooltips/>
  </main>
}
