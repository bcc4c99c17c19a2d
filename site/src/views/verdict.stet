// What's shown once a pot is fired: the customer's verdict, and a choice of glazes.
import browser
import ../kiln
import ../rules/order { Order }
import ../rules/piece { Glaze, Piece }
import ../rules/shelf { Fate }
import ../storeroom
import ../wheel
import ../workshop
import ./stars { Stars }

pub view Verdict(piece: Piece) {
  <section class="verdict" role="status">
    <Stars count={piece.grade.stars}/>
    <h2>{piece.grade.title}</h2>
    <p class="remark">"“{remark(piece, wheel.order)}”"</p>
    <p class="score">{score(piece, wheel.order.par())}</p>
    <p class="fate">{wording(storeroom.shelf.fate_of(wheel.order, piece))}</p>
  </section>
}

fn remark(piece: Piece, order: Order) -> Text {
  match piece.grade {
    :gouged => "It isn't what I drew. It has character, I suppose."
    :unfinished => "I think that mine is still in there somewhere."
    :sound | :fine | :masterwork => order.thanks
  }
}

fn score(piece: Piece, par: Int) -> Text {
  tally = "{piece.presses.with_noun("press", "presses")}, and par is {par}."
  if piece.grade == :fine and piece.presses <= par {
    "{tally} The hint cost a star."
  } else {
    tally
  }
}

table wording(fate: Fate) -> Str {
  :kept    => "This one goes on your shelf."
  :outdone => "Your shelf keeps your better pot."
  :missing => "This one isn't on your shelf."
}

pub view GlazeTools(piece: Piece) {
  var focus_at_start = focused_button()

  // The kiln takes a while, so this leaves alone a player who has scrolled or moved the focus.
  task offer_next_order {
    run while kiln.is_cool

    await next_draw()
    if focused_button() is none or focused_button() == @focus_at_start {
      document.element("button#next-order").focus(prevent_scroll: true)
    }
  }

  <div class="tools">
    <div class="glazes" role="group" aria-label="Glazes">
      for glaze in Glaze.all {
        <button class="ghost" aria-pressed={glaze == piece.glaze} on.click={kiln.reglaze(glaze)}>
          <span style.background-color={glaze.high} style.color={glaze.drip}></span>
          {glaze.label}
        </button>
      }
    </div>

    // These wait for the kiln, so that a double click on Glaze doesn't skip it.
    <div class="onward">
      <button class="large" disabled={not kiln.is_cool} on.click={workshop.start_over()}>
        "Try again"
      </button>
      <button
        id="next-order"
        class="large primary"
        disabled={not kiln.is_cool}
        on.click={workshop.next_order()}
      >
        "Next order"
      </button>
    </div>
  </div>
}

fn focused_button() -> HTMLButtonElement? { document.query_selector("button:focus") }
