import ./views/status { Status }
import ./views/ticket { Ticket }
import ./views/tools { Tools }
import ./views/wheel { Wheel }

view Page() {
  <main class="workshop dark">
    <header>
      <h1>"Trim the " <em>"Spinning Pot"</em></h1>
    </header>
    <Ticket/>
    <div class="stage">
      <Wheel/>
      <Status/>
    </div>
    <Tools/>
  </main>
}
