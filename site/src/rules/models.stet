// The models, in the order that they're offered.
import ./model { Block, Door, Gap, Model }
import ./ramp { Ramp }
import ./run { architects_tea }
import ./ticks { Ticks }
import ./vector { Vector }

const open_slope = Model {
  id: "open-slope",
  title: "The Open Slope",
  brief: "Give your friend a head start, linger over your tea, and still finish beside her.",
  roof: 48.0,
  terrace: 12.0,
  answer: Ramp.through(85, [(58, 342), (403, 96), (830, 69)]),
}

const high_terrace = Model {
  id: "high-terrace",
  title: "The High Terrace",
  brief: "She has hardly any slope at all, and you have a lot of air beneath you.",
  roof: 46.0,
  terrace: 32.0,
  answer: Ramp.through(85, [(67, 322), (370, 140), (610, 123), (935, 256)]),
}

const courtyard = Model {
  id: "courtyard",
  title: "The Courtyard",
  brief: "Duck under the gatehouse, cross the courtyard, and clear the garden wall.",
  roof: 48.0,
  terrace: 26.0,
  blocks: [
    Block { left: 24.0, right: 38.0, bottom: 14.0, top: 33.0 },
    Block { left: 72.0, right: 78.0, top: 17.0, material: :cork },
  ],
  answer: Ramp.through(83, [(257, 92), (749, 183), (915, 222)]),
}

const two_courts = Model {
  id: "two-courts",
  title: "The Two Courts",
  brief: "Under, over and under again. Nothing holds a sledge down on a hump.",
  roof: 48.0,
  terrace: 22.0,
  blocks: [
    Block { left: 15.0, right: 25.0, bottom: 20.0, top: 44.0 },
    Block { left: 45.0, right: 54.0, top: 16.0, material: :cork },
    Block { left: 76.0, right: 85.0, bottom: 16.0, top: 34.0 },
  ],
  answer: Ramp.through(83, [(163, 150), (403, 161), (667, 145), (839, 120)]),
}

const canal = Model {
  id: "canal",
  title: "The Canal",
  brief: "She has the only bridge. Give your strip a hump, and jump from bank to bank.",
  roof: 48.0,
  terrace: 22.0,
  gaps: [Gap { left: 48.0, right: 68.0 }],
  answer: Ramp.through(84, [(162, 240), (285, 147), (536, 154), (820, 124)]),
}

const wharves = Model {
  id: "wharves",
  title: "The Wharves",
  brief: "Two jumps, and a loft between them. A gentle landing keeps its speed.",
  roof: 48.0,
  terrace: 20.0,
  blocks: [Block { left: 46.0, right: 58.0, bottom: 16.0, top: 29.0 }],
  gaps: [Gap { left: 24.0, right: 38.0 }, Gap { left: 66.0, right: 84.0 }],
  answer: Ramp.through(82, [(86, 285), (296, 185), (537, 59), (676, 124)]),
}

const revolving_door = Model {
  id: "revolving-door",
  title: "The Revolving Door",
  brief: "It starts to turn as she pushes off. The pencil shows where you'll find it.",
  roof: 48.0,
  terrace: 24.0,
  blocks: [
    Block { left: 52.0, right: 60.0, top: 2.5, material: :cork },
    Block { left: 52.0, right: 60.0, bottom: 25.5, top: 44.0 },
  ],
  doors: [Door { hub: Vector(56.0, 14.0), radius: 11.0, degrees_a_second: 17.0 }],
  answer: Ramp.through(86, [(102, 276), (473, 37), (857, 137)]),
}

const grand_hotel = Model {
  id: "grand-hotel",
  title: "The Grand Hotel",
  brief: "In at one door, over the pool, and out at the other.",
  roof: 48.0,
  terrace: 28.0,
  blocks: [
    Block { left: 23.0, right: 31.0, top: 9.5, material: :cork },
    Block { left: 23.0, right: 31.0, bottom: 30.5, top: 46.0 },
    Block { left: 77.0, right: 85.0, top: 7.5, material: :cork },
    Block { left: 77.0, right: 85.0, bottom: 28.5, top: 44.0 },
  ],
  gaps: [Gap { left: 45.0, right: 61.0 }],
  doors: [
    Door { hub: Vector(27.0, 20.0), radius: 10.0, degrees_a_second: -19.0 },
    Door { hub: Vector(81.0, 18.0), radius: 10.0, degrees_a_second: 13.0 },
  ],
  answer: Ramp.through(83, [(293, 229), (522, 182), (736, 96)]),
}

pub const all: List<Model> = [
  open_slope,
  high_terrace,
  courtyard,
  two_courts,
  canal,
  wharves,
  revolving_door,
  grand_hotel,
]

// The architect's score on each model, which is worked out as the page is built.
pub const architects_teas: List<Ticks> = all.map(architects_tea)
