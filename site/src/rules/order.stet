// A customer's order: an outline, three ribs, and a way to make the one with the others.
import ./aim
import ./clay { Edge, Radius, core_radius, to_mm, to_tenths }
import ./curve { Mark, outline_through }
import ./piece { Glaze }
import ./pose { Pose }
import ./pot { Pot, is_recipe }
import ./ribs { Rib }

pub data Order {
  key id: Text,  // A finished pot is saved under this.
  title: Text,
  customer: Text,
  request: Text,
  thanks: Text,
  glaze: Glaze,
  marks: List<Mark>,
  outline: List<Radius>,
  ribs: [Rib; 3],
  recipe: List<Pose>,
}

pub fn Order.new(
  id: Str,
  title: Str,
  customer: Str,
  request: Str,
  thanks: Str,
  glaze: Glaze,
  marks: [Mark],
  ribs: [Rib; 3],
  recipe: [Pose],
) -> Order {
  outline = outline_through(marks)
  Order { id, title, customer, request, thanks, glaze, marks, outline, ribs, recipe }
}

pub fn Order.par(self) -> Int { @recipe.size }

// A blank is a lumpy barrel that's wider than the widest part of the outline.
pub fn Order.blank(self) -> Pot {
  claim result.outline == @outline and result.presses == 0

  widest = to_mm(@outline.max() else 0)
  radii: List<Radius> = List.filled_by(@outline.size, row => {
    from_middle = 2.0 * F64(row) / F64(@outline.size) - 1.0
    lumps = 0.5 * (F64(row) / 4.3).sin() + 0.6 * (F64(row) / 9.7).sin()
    to_tenths(widest + 11.0 - 4.0 * from_middle.powi(6) - 1.5 * from_middle + lumps)
  })

  Pot(@outline, radii)
}

pub fn Order.recipe_edges(self) -> List<Edge> {
  claim result.size == @par() and every index, pose in @recipe { result[index] == pose.edge() }

  @recipe.map(pose => pose.edge())
}

pub fn Order.can_be_made(self) -> Bool {
  claim if result {
    (every pose in @recipe { @ribs.has(pose.rib) })
      and is_recipe(@recipe_edges(), @outline)
      and @blank().pressed_with_all(@recipe_edges()).matches_order()
  }

  // A player can hold each of those poses. It also rests on the outline, or else against the core
  // above or below the pot. A drag or To the line stops there, so it doesn't have to be hit to a
  // tenth of a millimeter.
  claim if result {
    every pose in @recipe {
      aim.can_be_held(pose, @blank())
        and (@blank().clearance(pose.edge()) == 0 or pose.edge().distances.has(50))
    }
  }

  blank = @blank()
  edges = @recipe_edges()
  @recipe.all(pose => @ribs.has(pose.rib) and aim.is_in_reach(pose, blank))
    and edges.all(edge => blank.clearance(edge) == 0 or edge.distances.has(core_radius))
    and is_recipe(edges, @outline)
    and blank.pressed_with_all(edges).matches_order()
}

pub fn Order.rests_on_outline(self) -> Bool {
  claim result == every pose in @recipe { @blank().clearance(pose.edge()) == 0 }

  blank = @blank()
  @recipe.all(pose => blank.clearance(pose.edge()) == 0)
}

pub fn Order.first_pose(self) -> Pose { aim.at_rest(@ribs[0], @blank()) }

// Returns the press of the recipe that would do this pot the most good, if any would.
pub fn Order.hint(self, pot: Pot) -> Pose? {
  claim if result is some(pose) {
    @recipe.has(pose) and pot.pressed(pose.edge()).thick_rows() < pot.thick_rows()
  }

  claim every pose in @recipe {
    if pot.pressed(pose.edge()).thick_rows() < pot.thick_rows() { result is not none }
  }

  best = try @recipe.min_by(pose => pot.pressed(pose.edge()).thick_rows())
  if pot.pressed(best.edge()).thick_rows() < pot.thick_rows() { best } else { none }
}
