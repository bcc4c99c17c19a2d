// The customer's order, and how the work on it stands.
import ../wheel

pub view Ticket() {
  <section class="ticket" aria-label="The order">
    <h2>{wheel.order.title}</h2>
    <p class="customer">"for {wheel.order.customer}"</p>
    <p class="request">"“{wheel.order.request}”"</p>
    <dl>
      <div><dt>"Presses"</dt><dd id="presses">"{wheel.pot.presses}"</dd></div>
      <div><dt>"Par"</dt><dd id="par">"{wheel.order.par()}"</dd></div>
      <div><dt>"On the line"</dt><dd id="progress">"{wheel.pot.percent_right()}%"</dd></div>
    </dl>
  </section>
}
