// Each of these lessons brings in one idea.
import ../play/puzzle { Cue, Puzzle }
import ../rules/body { Tank }
import ../rules/fittings { Fittings }
import ../rules/shelf { Pivot }

pub fn weak_spot() -> Puzzle {
  var room = Fittings()
  room.oak(0, 0.0, 280.0)
  room.plank(0, 280.0, 520.0, 300)
  room.oak(0, 520.0, 800.0)
  room.oak(1, 170.0, 630.0)
  room.jars(1, [215.0, 585.0])
  room.oak(2, 0.0, 290.0)
  room.oak(2, 510.0, 800.0)
  room.jars(2, [50.0, 750.0])
  room.jar_shelf(3, 0.0, 220.0)
  room.jar_shelf(4, 580.0, 800.0)
  Puzzle {
    title: "A Weak Spot",
    brief: "The class newt is stuck on the cupboard, and the only spell we know makes him bigger. "
      + "Grow him until the pale board cracks, then let go.",
    par: 170,
    solution: [Cue { at: 1.0, length: 147 }],
    start: room.finish(90.0, :right, Tank { left: 230.0, right: 570.0 }),
  }
}

pub fn twice_the_length() -> Puzzle {
  var room = Fittings()
  room.oak(0, 0.0, 160.0)
  room.plank(0, 160.0, 420.0, 790)
  room.oak(0, 420.0, 800.0)
  room.oak(1, 0.0, 540.0)
  room.oak(1, 655.0, 800.0)
  room.jars(1, [50.0, 115.0, 745.0])
  room.oak(2, 400.0, 800.0)
  room.jars(2, [745.0])
  room.jar_shelf(3, 0.0, 230.0)
  room.jar_shelf(4, 570.0, 800.0)
  Puzzle {
    title: "Twice the Length",
    brief: "Twice the length is eight times the weight. Break the board, but mind the gap below: "
      + "if he's longer than it's marked, he'll step right over it.",
    par: 210,
    solution: [Cue { at: 0.5, length: 202 }],
    start: room.finish(720.0, :left, Tank { left: 210.0, right: 530.0 }),
  }
}

pub fn between_the_jars() -> Puzzle {
  var room = Fittings()
  room.plank(0, 0.0, 240.0, 250)
  room.oak(0, 240.0, 800.0)
  room.oak(1, 0.0, 500.0)
  room.jar_pair(1, 350.0, 160)
  room.plank(1, 500.0, 800.0, 700)
  room.oak(2, 0.0, 290.0)
  room.oak(2, 410.0, 800.0)
  room.jars(2, [50.0, 115.0])
  room.jar_shelf(3, 570.0, 800.0)
  room.jar_shelf(4, 0.0, 170.0)
  Puzzle {
    title: "Between the Jars",
    brief: "Grow him in stages. He has to slip between the two jars while he's slim, or he'll "
      + "shove them along in front of him.",
    par: 205,
    solution: [Cue { at: 1.0, length: 150 }, Cue { at: 8.5, length: 194 }],
    start: room.finish(620.0, :left, Tank { left: 220.0, right: 540.0 }),
  }
}

pub fn tipping_point() -> Puzzle {
  var room = Fittings()
  room.oak(0, 0.0, 200.0)
  room.seesaw(0, 200.0, 520.0, Pivot { x: 290.0, dips: :right, balances: 300 })
  room.oak(0, 520.0, 800.0)
  room.jar_shelf(1, 0.0, 170.0)
  room.oak(1, 500.0, 800.0)
  room.oak(2, 0.0, 200.0)
  room.seesaw(2, 200.0, 520.0, Pivot { x: 430.0, dips: :left, balances: 700 })
  room.jar_shelf(2, 520.0, 800.0)
  room.oak(3, 0.0, 330.0)
  room.oak(3, 440.0, 800.0)
  room.jar_shelf(4, 630.0, 800.0)
  Puzzle {
    title: "Tipping Point",
    brief: "Blue boards turn on a pin. The farther out he walks, the more his weight counts, and "
      + "the label says what it takes at the very end.",
    par: 205,
    solution: [Cue { at: 0.8, length: 155 }, Cue { at: 6.0, length: 198 }],
    start: room.finish(80.0, :right, Tank { left: 210.0, right: 520.0 }),
  }
}

pub fn pick_your_moment() -> Puzzle {
  var room = Fittings()
  room.plank(0, 0.0, 800.0, 600)
  room.oak(1, 0.0, 400.0)
  room.put(:iron, 1, 355.0, 3000)
  room.oak(1, 610.0, 800.0)
  room.put(:iron, 1, 655.0, 3000)
  room.jar_shelf(2, 0.0, 300.0)
  room.jar_shelf(3, 640.0, 800.0)
  room.jar_shelf(4, 0.0, 230.0)
  Puzzle {
    title: "Pick Your Moment",
    brief: "He falls from wherever he's standing. Bring the board close to its limit, wait until "
      + "he's over the tank, and give him the last straw.",
    par: 188,
    solution: [Cue { at: 0.3, length: 180 }, Cue { at: 6.0, length: 182 }],
    start: room.finish(400.0, :left, Tank { left: 375.0, right: 635.0 }),
  }
}

pub fn long_stride() -> Puzzle {
  var room = Fittings()
  room.plank(0, 0.0, 240.0, 200)
  room.oak(0, 240.0, 800.0)
  room.oak(1, 0.0, 290.0)
  room.oak(1, 380.0, 570.0)
  room.oak(1, 675.0, 800.0)
  room.jars(1, [475.0, 745.0])
  room.jar_shelf(2, 0.0, 170.0)
  room.oak(2, 560.0, 800.0)
  room.jar_shelf(3, 640.0, 800.0)
  room.jar_shelf(4, 0.0, 230.0)
  Puzzle {
    title: "A Long Stride",
    brief: "Not every gap leads home. Make him long enough to step over the first, and keep him "
      + "short enough for the second.",
    par: 190,
    solution: [Cue { at: 0.8, length: 130 }, Cue { at: 3.5, length: 184 }],
    start: room.finish(560.0, :left, Tank { left: 440.0, right: 740.0 }),
  }
}
