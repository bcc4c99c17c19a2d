import ./views/ticket { Ticket }
import ./views/wheel { Wheel }

view Page() {
  <main class="workshop dark">
    <header>
      <h1>"Trim the " <em>"Spinning Pot"</em></h1>
    </header>
    <Ticket/>
    <div class="stage">
      <Wheel/>
    </div>
  </main>
}
