// The customer's order, and how the work on it stands.
import ../workshop

pub view Ticket() {
  <section class="ticket" aria-label="The order">
    <h2>{workshop.order.title}</h2>
    <p class="customer">"for {workshop.order.customer}"</p>
    <p class="request">"“{workshop.order.request}”"</p>
    <dl>
      <div><dt>"Presses"</dt><dd id="presses">"{workshop.pot.presses}"</dd></div>
      <div><dt>"Par"</dt><dd id="par">"{workshop.order.par()}"</dd></div>
      <div><dt>"On the line"</dt><dd id="progress">"{workshop.pot.percent_right()}%"</dd></div>
    </dl>
  </section>
}
