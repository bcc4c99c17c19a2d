// Makes up an order, by stretching and nudging one of the forms that potters have always made.
import random { Rng }
import ./curve { Mark, outline_through }
import ./drawing { Drawing }
import ./own_order { OwnOrder }
import ./planner { plan }
import ./ribs { Rib }

type Form = amphora | bottle | caddy | chalice | crock | flask | jug | planter | tureen

fn Form.marks(self) -> List<Mark> {
  match self {
    :amphora => [(0, 22), (16, 22), (55, 42), (95, 48), (120, 26), (136, 19), (150, 26)]
    :bottle => [(0, 31), (28, 38), (64, 36), (92, 18), (120, 13), (142, 16)]
    :caddy => [(0, 30), (18, 41), (52, 45), (78, 37), (92, 26), (104, 27)]
    :chalice => [(0, 35), (14, 21), (36, 14), (56, 20), (78, 39), (104, 46), (124, 48)]
    :crock => [(0, 39), (24, 50), (58, 54), (84, 45), (100, 49)]
    :flask => [(0, 27), (20, 46), (46, 49), (74, 25), (100, 15), (122, 21)]
    :jug => [(0, 31), (14, 33), (48, 47), (84, 36), (110, 28), (134, 37)]
    :planter => [(0, 33), (14, 30), (44, 43), (76, 48), (94, 48), (108, 57)]
    :tureen => [(0, 32), (12, 30), (32, 51), (56, 58), (74, 51), (86, 56)]
  }
}

const moods = [
  "Dawn", "Drowsy", "Harbor", "Heron", "Meadow", "Midnight", "Moon", "Orchard", "Pebble", "Proud",
  "Quince", "Rainy day", "River", "Sunday", "Thistle", "Willow", "Winter", "Wren",
]

// Most tries succeed, so this seldom takes more than two. The marks are never the `stale` ones.
pub fn surprise(seed: Int, stale: [Mark]) -> OwnOrder {
  claim result.is_valid() and 3 <= result.recipe.size <= 6 and result.drawing.marks != stale

  var generator = random.new(seed)
  loop {
    drawing = invent(edit generator)
    if drawing.marks == stale or drawing.fault() is not none { continue }
    :recipe(recipe) = plan(outline_through(drawing.marks), drawing.ribs) else continue
    own = OwnOrder { id: "surprise", drawing, recipe }
    if 3 <= recipe.size <= 6 and own.is_valid() { return own }
  }
}

fn invent(edit generator: Rng) -> Drawing {
  form = Form.all[generator.below(Form.all.size)]
  (taller, wider) = (generator.between(85, 115), generator.between(82, 112))
  var marks = List<Mark>()
  for (height, radius) in form.marks() {
    lift = if height == 0 { 0 } else { generator.between(-3, 3) }
    marks.push((height * taller / 100 + lift, radius * wider / 100 + generator.between(-3, 3)))
  }

  name = "{moods[generator.below(moods.size)]} {form.name}"
  Drawing { name, marks, ribs: generator.sample(Rib.all, 3) }
}
