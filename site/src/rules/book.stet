// The order book. Each recipe is a shortest one, which `search.shortest_recipe` found.
import ./order { Order }
import ./pose { Pose }

// Each order can be made with the ribs supplied. The build plays out every recipe to show it.
const can_all_be_made: Bool = orders.all(order => order.can_be_made() and order.rests_on_outline())
claim can_all_be_made

pub fn has(id: Str) -> Bool {
  claim result == any order in orders { order.id == id }

  orders.any(order => order.id == id)
}

// The first order follows the last.
pub fn after(current: Order) -> Order {
  index = orders.find_where(order => order.id == current.id) else panic("it isn't in the book")
  orders[(index + 1) % orders.size]
}

pub const orders: List<Order> = [
  Order(
    id: "cup",
    title: "Tea cup",
    customer: "Odile, who keeps bees",
    request: "Something to warm both hands on, with a little waist to hold it by.",
    thanks: "It sits in my hands as if it grew there.",
    glaze: :celadon,
    marks: [(0, 26), (19, 38), (43, 39), (65, 34), (83, 40)],
    ribs: [:kidney, :wave, :fin],
    recipe: [
      Pose { rib: :kidney, is_flipped: true, notch: 116, row: 25, distance: 470 },
      Pose { rib: :wave, is_flipped: true, notch: 58, row: 84, distance: 531 },
    ],
  ),
  Order(
    id: "bowl",
    title: "Noodle bowl",
    customer: "Jun, of the night stall",
    request: "Wide enough for broth, and a proper foot so it won't scald the counter.",
    thanks: "My regulars are going to fight over this one.",
    glaze: :tenmoku,
    marks: [(0, 29), (8, 29), (27, 45), (48, 58), (62, 61), (75, 65)],
    ribs: [:kidney, :ginkgo, :comma],
    recipe: [
      Pose { rib: :comma, notch: 105, row: 10, distance: 561 },
      Pose { rib: :ginkgo, is_flipped: true, notch: 10, row: 36, distance: 721 },
      Pose { rib: :kidney, notch: 107, row: 74, distance: 800 },
    ],
  ),
  Order(
    id: "jar",
    title: "Honey jar",
    customer: "Odile, once again",
    request: "The bees have outdone themselves. Round, please, with a lip for the string.",
    thanks: "Plump as a bumblebee. You shall have the first spoonful.",
    glaze: :honey,
    marks: [(0, 30), (21, 43), (51, 51), (73, 41), (89, 33), (101, 37)],
    ribs: [:fin, :kidney, :comma],
    recipe: [
      Pose { rib: :fin, notch: 110, row: 10, distance: 530 },
      Pose { rib: :kidney, is_flipped: true, notch: 118, row: 42, distance: 583 },
      Pose { rib: :comma, is_flipped: true, notch: 69, row: 81, distance: 587 },
    ],
  ),
  Order(
    id: "vase",
    title: "Bud vase",
    customer: "Mr. Achterberg",
    request: "My garden gives me one tulip a year. I'd like to do it justice.",
    thanks: "Now I have only to wait until April.",
    glaze: :cobalt,
    marks: [(0, 20), (17, 35), (40, 38), (67, 23), (95, 14), (113, 14), (128, 20)],
    ribs: [:anvil, :ginkgo, :kidney],
    recipe: [
      Pose { rib: :ginkgo, notch: 72, row: 16, distance: 507 },
      Pose { rib: :anvil, notch: 69, row: 71, distance: 447 },
      Pose { rib: :kidney, notch: 118, row: 103, distance: 263 },
    ],
  ),
  Order(
    id: "goblet",
    title: "Goblet",
    customer: "The Harbor Players",
    request: "The king is poisoned in act three. It has to look good from the back row.",
    thanks: "He has never been so glad to die.",
    glaze: :oxblood,
    marks: [(0, 34), (11, 21), (29, 13), (48, 15), (66, 33), (91, 40), (114, 37), (129, 39)],
    ribs: [:ginkgo, :anvil, :fin],
    recipe: [
      Pose { rib: :fin, notch: 68, row: 14, distance: 492 },
      Pose { rib: :ginkgo, notch: 11, row: 28, distance: 393 },
      Pose { rib: :ginkgo, notch: 70, row: 65, distance: 501 },
      Pose { rib: :anvil, notch: 59, row: 113, distance: 591 },
    ],
  ),
  Order(
    id: "plum",
    title: "Plum vase",
    customer: "Madam Shen",
    request: "High shoulders, and a mouth just wide enough for one winter branch.",
    thanks: "My grandmother had its twin. Thank you.",
    glaze: :snow,
    marks: [(0, 27), (21, 29), (60, 41), (95, 51), (116, 42), (130, 21), (140, 18), (150, 23)],
    ribs: [:fin, :kidney, :wave],
    recipe: [
      Pose { rib: :fin, notch: 41, row: 32, distance: 526 },
      Pose { rib: :wave, is_flipped: true, notch: 58, row: 69, distance: 573 },
      Pose { rib: :wave, notch: 73, row: 121, distance: 515 },
      Pose { rib: :kidney, is_flipped: true, notch: 88, row: 128, distance: 532 },
    ],
  ),
  Order(
    id: "gourd",
    title: "Gourd flask",
    customer: "Tomás, the ferryman",
    request: "Two bellies and a waist, so I can tie it to the rail.",
    thanks: "That'll ride out any crossing.",
    glaze: :tenmoku,
    marks: [
      (0, 24), (17, 41), (38, 45), (61, 34), (78, 21), (98, 29), (115, 26), (131, 12), (151, 15),
    ],
    ribs: [:ginkgo, :wave, :anvil],
    recipe: [
      Pose { rib: :ginkgo, notch: 70, row: 13, distance: 556 },
      Pose { rib: :wave, notch: 69, row: 55, distance: 502 },
      Pose { rib: :ginkgo, notch: 78, row: 105, distance: 451 },
      Pose { rib: :anvil, is_flipped: true, notch: 42, row: 137, distance: 464 },
      Pose { rib: :wave, is_flipped: true, notch: 56, row: 159, distance: 332 },
    ],
  ),
  Order(
    id: "candlestick",
    title: "Candlestick",
    customer: "Ingrid, at the lighthouse",
    request: "The big lamp is no good for reading. Give it a knob that I can grip in mittens.",
    thanks: "The second finest light on this coast.",
    glaze: :celadon,
    marks: [
      (0, 38), (11, 35), (25, 18), (37, 14), (57, 25), (76, 20), (104, 12), (121, 15), (134, 22),
      (147, 21), (158, 25),
    ],
    ribs: [:anvil, :wave, :comma],
    recipe: [
      Pose { rib: :comma, notch: 69, row: 22, distance: 393 },
      Pose { rib: :comma, notch: 65, row: 24, distance: 392 },
      Pose { rib: :wave, notch: 2, row: 83, distance: 307 },
      Pose { rib: :comma, notch: 9, row: 96, distance: 331 },
      Pose { rib: :anvil, is_flipped: true, notch: 28, row: 136, distance: 520 },
    ],
  ),
  Order(
    id: "urn",
    title: "Prize urn",
    customer: "The Marrow Society",
    request: "For this year's heaviest marrow. It should be frankly too grand.",
    thanks: "Magnificent. The runner-up wept.",
    glaze: :cobalt,
    marks: [
      (0, 34), (8, 32), (21, 20), (33, 20), (46, 38), (69, 54), (95, 54), (114, 44), (126, 26),
      (140, 22), (155, 26), (169, 38), (175, 39),
    ],
    ribs: [:comma, :ginkgo, :wave],
    recipe: [
      Pose { rib: :wave, notch: 14, row: 11, distance: 508 },
      Pose { rib: :ginkgo, is_flipped: true, notch: 26, row: 19, distance: 478 },
      Pose { rib: :ginkgo, is_flipped: true, notch: 7, row: 48, distance: 631 },
      Pose { rib: :comma, is_flipped: true, notch: 12, row: 97, distance: 648 },
      Pose { rib: :comma, is_flipped: true, notch: 82, row: 135, distance: 514 },
      Pose { rib: :comma, notch: 52, row: 186, distance: 524 },
    ],
  ),
]
