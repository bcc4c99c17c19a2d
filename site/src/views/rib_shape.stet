import ../rules/ribs { Rib }

pub view RibShape(rib: Rib) {
  live corners = rib.shape().map(it => "{it.x.round_to(1)},{-it.y.round_to(1)}").join(" ")

  <svg viewBox="-42 -42 84 84" aria-hidden="true"><polygon points={@corners}/></svg>
}
