// A pot in the making: its clay, the outline that it has to reach, and the presses so far.
import ./clay { Clay, Edge, Radius }

// Clay may stand up to 2 mm outside the outline, and not at all inside it.
pub const allowance = 20

pub type Fit = thick | right | gouged

pub fn fit(radius: Radius, outline: Radius) -> Fit {
  claim (result == :gouged) == (radius < outline) and (result == :thick) == (radius > outline + 20)

  if radius < outline { :gouged } else if radius - outline <= allowance { :right } else { :thick }
}

pub type Pot {
  pub readonly outline: List<Radius>,
  pub readonly clay: Clay,
  pub readonly presses: Int = 0,
}
  claim @clay.radii.size == @outline.size

pub fn Pot.new(take outline: List<Radius>, take blank: List<Radius>) -> Pot {
  require blank.size == outline.size

  Pot { outline, clay: Clay(blank) }
}

pub fn Pot.height(self) -> Int { @outline.size }

pub fn Pot.fits(self) -> List<Fit> {
  claim result.size == @height()
  claim every row, it in result { it == fit(@clay.radii[row], @outline[row]) }

  List.filled_by(@height(), row => fit(@clay.radii[row], @outline[row]))
}

pub fn Pot.is_gouged(self) -> Bool {
  claim result == any row in 0..@height() { @clay.radii[row] < @outline[row] }

  for row, radius in @clay.radii {
    if fit(radius, @outline[row]) == :gouged { return true }
  }

  false
}

pub fn Pot.matches_order(self) -> Bool {
  claim result == every row in 0..@height() { 0 <= @clay.radii[row] - @outline[row] <= 20 }

  for row, radius in @clay.radii {
    if fit(radius, @outline[row]) != :right { return false }
  }

  true
}

pub fn Pot.thick_rows(self) -> Int {
  claim (result > 0) == any row in 0..@height() { @clay.radii[row] > @outline[row] + 20 }

  @fits().count(it => it == :thick)
}

pub fn Pot.percent_right(self) -> Int {
  // This rounds down, so only a pot that matches its order gets to 100.
  claim 0 <= result <= 100 and (result == 100) == @matches_order()

  @fits().count(it => it == :right) * 100 / @height()
}

// A press that would take no clay isn't counted.
pub fn Pot.pressed(self, edge: Edge) -> Pot {
  claim result.outline == @outline and result.clay == @clay.pressed(edge)
  claim result.presses == @presses + (if result.clay == @clay { 0 } else { 1 })

  // Only a press that was warned of can spoil a pot.
  claim result.is_gouged() == (@is_gouged() or @would_gouge(edge))

  // A rib that stays where it was pressed leaves nothing to warn of.
  claim not result.would_gouge(edge)

  presses = if @clay.is_cut_by(edge) { @presses + 1 } else { @presses }
  Pot { outline: copy @outline, clay: @clay.pressed(edge), presses }
}

// The gouge warning. It's true exactly when a press would cut some row to inside the outline.
pub fn Pot.would_gouge(self, edge: Edge) -> Bool {
  spec after = @clay.pressed(edge).radii
  claim result == any row in 0..@height() { after[row] < min(@clay.radii[row], @outline[row]) }

  // In terms of the steel alone: some of it is inside both the clay and the outline, in a row where
  // those are wider than the core.
  claim result == any row in 0..@height() {
    0 <= row - edge.bottom < edge.distances.size
      and max(edge.distances[row - edge.bottom], 50) < min(@clay.radii[row], @outline[row])
  }

  for row, outline in @outline {
    if @clay.cut_to(edge, row) is some(radius) and radius < outline { return true }
  }

  false
}

// How far the clay that's inside the outline reaches in each row.
pub fn Pot.inside_radii(self) -> List<Radius> {
  claim result.size == @height()
  claim every row, radius in result { radius == min(@clay.radii[row], @outline[row]) }

  List.filled_by(@height(), row => min(@clay.radii[row], @outline[row]))
}

// The forecast's red lies between a pot's inside radii and those that a press would leave. That's
// just the clay that the press would take from inside the outline, and it comes with the warning.
pub proof fn forecast_is_exact(pot: Pot, edge: Edge) {
  claim if pot.pressed(edge) returns after {
    every row in 0..pot.height() {
      every radius: Int {
        (after.inside_radii()[row] <= radius < pot.inside_radii()[row])
          == (after.clay.radii[row] <= radius < min(pot.clay.radii[row], pot.outline[row]))
      }
    }
  }

  claim if pot.pressed(edge) returns after {
    pot.would_gouge(edge)
      == any row in 0..pot.height() { after.inside_radii()[row] < pot.inside_radii()[row] }
  }
}

// Returns how far the edge could move in before it crossed the outline, which is negative if it
// has already. It's none if the edge is wholly above or below the pot.
pub fn Pot.clearance(self, edge: Edge) -> Int? {
  claim every index, distance in edge.distances {
    if 0 <= edge.bottom + index < @height() {
      result is some(gap) and gap <= distance - @outline[edge.bottom + index]
    }
  }

  claim result is none or any index, distance in edge.distances {
    0 <= edge.bottom + index < @height() and result == distance - @outline[edge.bottom + index]
  }

  var least: Int? = none
  for index, distance in edge.distances {
    outline = @outline.get(edge.bottom + index) else continue
    gap = distance - outline
    least = min(least else gap, gap)
  }

  least
}

// A recipe for an outline never reaches inside it, and brings every row within the allowance.
pub fn is_recipe(edges: [Edge], outline: [Radius]) -> Bool {
  claim result == every row in 0..outline.size { is_recipe_for_row(edges, row, outline[row]) }

  for row, radius in outline {
    if not is_recipe_for_row(edges, row, radius) { return false }
  }

  true
}

fn is_recipe_for_row(edges: [Edge], row: Size, outline: Radius) -> Bool {
  spec is_trimmed = any edge in edges { edge.reach(row) is some(reach) and reach - outline <= 20 }
  spec is_gouged = any edge in edges { edge.reach(row) is some(reach) and reach < outline }
  claim result == (is_trimmed and not is_gouged)

  edges.any(edge => leaves(edge, row, outline) == :right)
    and edges.all(edge => leaves(edge, row, outline) != :gouged)
}

// How an edge would leave a row that began too thick.
pub fn leaves(edge: Edge, row: Size, outline: Radius) -> Fit {
  fit(edge.reach(row) else return :thick, outline)
}

// A recipe finishes a blank, and also whatever has been trimmed from one without a gouge. So the
// game has no dead ends.
pub fn Pot.pressed_with_all(self, edges: [Edge]) -> Pot {
  claim if is_recipe(edges, @outline) and not @is_gouged() { result.matches_order() }

  // It gets there by those edges alone.
  claim result.outline == @outline
  claim every row in 0..@height() {
    result.clay.radii[row] == @clay.radii[row]
      or any edge in edges { edge.reach(row) == result.clay.radii[row] }
  }

  var pot = self
  for done, edge in edges {
    invariant pot.outline == @outline
    invariant every row in 0..@height() {
      if is_recipe_for_row(edges, row, @outline[row]) and @clay.radii[row] >= @outline[row] {
        pot.clay.radii[row] >= @outline[row]
      }
    }

    invariant every row in 0..@height() {
      every earlier in 0..done {
        if edges[earlier].reach(row) is some(reach) { pot.clay.radii[row] <= reach }
      }
    }

    pot = pot.pressed(edge)
  }

  pot
}
