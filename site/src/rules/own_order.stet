// An order that the player drew, as it's saved. Finding a recipe is slow and checking one is quick,
// so its recipe is saved too.
import json { Json }
import ./aim
import ./drawing { Drawing, is_within_limits }
import ./order { Order }
import ./pose { Pose, notches_per_turn }
import ./pot { is_recipe }

pub data OwnOrder { id: Text, drawing: Drawing, recipe: List<Pose> }
OwnOrder is Json

pub fn OwnOrder.order(self) -> Order {
  claim result.id == @id and result.ribs[..] == @drawing.ribs and result.par() == @recipe.size

  [first, second, third] = @drawing.ribs else panic("a valid order has three ribs")
  Order(
    id: @id,
    title: @drawing.name,
    customer: "yourself",
    request: "Just as I drew it, please.",
    thanks: "It's just what I had in mind.",
    glaze: :celadon,
    marks: @drawing.marks,
    ribs: [first, second, third],
    recipe: @recipe,
  )
}

// Neither the planner nor storage is trusted, so every order has to pass this.
pub fn OwnOrder.is_valid(self) -> Bool {
  claim if result { is_within_limits(@drawing) and @order().can_be_made() }

  // The outline that's put on the wheel is itself 8 to 70 mm from the axis.
  claim if result {
    every radius in @order().outline { 80 <= radius <= 700 }
  }

  if @drawing.fault() is not none { return false }
  made = @order()

  // Each press has to finish a row that no other does, so there can't be more presses than rows.
  // Testing that first spares the slow checks a saved recipe that's huge.
  @recipe.size <= made.outline.size
    and @recipe.all(is_near_wheel)
    and made.can_be_made()
    and needs_every_press(made)
}

// Saved numbers may be too large to do sums with. No pose that can be held fails this.
fn is_near_wheel(pose: Pose) -> Bool {
  0 <= pose.notch < notches_per_turn
    and aim.wheel_row <= pose.row <= drawing.highest_rim + 1 + aim.rows_above_rim
    and 0 <= pose.distance <= aim.farthest
}

// Otherwise hints could finish the pot in fewer presses than par.
fn needs_every_press(made: Order) -> Bool {
  edges = made.recipe_edges()
  for spare in 0..edges.size {
    if is_recipe(edges[..spare] + edges[spare + 1..], made.outline) { return false }
  }

  true
}
