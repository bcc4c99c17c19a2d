// How a finished pot is judged.
import json { Json }
import ./pot { Pot }

// A pot may be this many presses over par and still be fine work.
const presses_to_spare = 2

pub table Grade | stars: Int | title: Str {
  gouged        | 0          | "Gouged"
  unfinished    | 0          | "Still thick"
  sound         | 1          | "A sound pot"
  fine          | 2          | "Fine work"
  masterwork    | 3          | "A masterwork"
}

Grade is Json

pub fn judge(pot: Pot, par: Int, had_hint: Bool) -> Grade {
  claim (result.stars > 0) == pot.matches_order()
  claim (result.stars >= 2) == (pot.matches_order() and pot.presses <= par + 2)
  claim (result.stars == 3) == (pot.matches_order() and pot.presses <= par and not had_hint)
  claim (result == :gouged) == pot.is_gouged()

  if pot.is_gouged() { return :gouged }
  if not pot.matches_order() { return :unfinished }
  if pot.presses <= par and not had_hint { return :masterwork }
  if pot.presses <= par + presses_to_spare { :fine } else { :sound }
}
