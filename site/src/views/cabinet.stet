// The cabinet that shows the player's pots, and where an order is chosen.
import browser
import icons { Icon }
import json
import ../board
import ../kiln
import ../paint/miniature { paint_miniature }
import ../paint/pen { when_wiped }
import ../rules/book
import ../rules/order { Order }
import ../rules/piece { Piece }
import ../storeroom
import ../wheel
import ../workshop
import ./stars { Stars }

pub view Cabinet() {
  <section class="cabinet">
    <h2>
      "Your shelf "
      <small id="tally">"{storeroom.shelf.stars()} of {3 * book.orders.size} stars"</small>
    </h2>
    if storeroom.had_unread_pots { <p role="status">"Some saved pots couldn't be read."</p> }
    <div class="niches">
      for order in book.orders { <Niche order={order}/> }
    </div>
    <OwnOrders/>
    <footer>
      <button on.click={board.open()}><Icon name={icons.pencil}/>"Draw an order"</button>
    </footer>
  </section>
}

view OwnOrders() {
  live orders = storeroom.shelf.own_orders()

  <section id="own-orders" tabindex="-1" aria-label="Your own orders">
    <h2>
      "Your own orders "
      if not @orders.is_empty() {
        <small id="own-tally">"{storeroom.shelf.own_stars()} of {3 * @orders.size} stars"</small>
      }
    </h2>
    if not @orders.is_empty() {
      <div class="own">
        for order in @orders {
          <div>
            <Niche order={order}/>
            <button
              class="remove ghost"
              aria-label="Remove {order.title}"
              data-tip="Remove {order.title}"
              on.click={workshop.remove_order(order)}
            >
              <Icon name={icons.x}/>
            </button>
          </div>
        }
      </div>
    }
  </section>
}

view Niche(order: Order) {
  live piece = storeroom.shelf.piece_for(order)
  live stars = storeroom.shelf.stars_for(order)

  <button
    class="plain"
    aria-label={if @piece is none { order.title } else { "{order.title}, {@stars} of 3 stars" }}
    aria-current={order.id == wheel.order.id}
    on.click={if order.id != wheel.order.id or kiln.is_fired { workshop.start_order(order) }}
  >
    // A new key brings a new canvas, which is painted once, and again if the browser wipes it.
    <canvas
      width="200"
      height="220"
      key={json.encode(@piece)}
      on.mount={paint_niche(element, order, @piece)}
    ></canvas>
    if @piece is not none { <span class="rating"><Stars count={@stars}/></span> }
    <span class="name">{order.title}</span>
  </button>
}

fn paint_niche(canvas: HTMLCanvasElement, take order: Order, take piece: Piece?) {
  paint_miniature(canvas, order.outline, piece)
  when_wiped(canvas, [], () => paint_miniature(canvas, order.outline, piece))
}
