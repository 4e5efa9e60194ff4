// In these lessons, the weight of other things matters as much as his own.
import ../play/puzzle { Cue, Puzzle }
import ../rules/body { Tank }
import ../rules/fittings { Fittings }
import ../rules/shelf { Pivot }

pub fn tread_lightly() -> Puzzle {
  var room = Fittings()
  room.oak(0, 0.0, 580.0)
  room.plank(0, 580.0, 800.0, 350)
  room.plank(1, 260.0, 540.0, 800)
  room.jars(1, [370.0, 435.0, 500.0])
  room.oak(1, 540.0, 800.0)
  room.plank(2, 0.0, 280.0, 1200)
  room.oak(2, 280.0, 410.0)
  room.put(:iron, 2, 325.0, 3000)
  room.jar_shelf(3, 630.0, 800.0)
  room.jar_shelf(4, 570.0, 800.0)
  Puzzle {
    title: "Tread Lightly",
    brief: "A shelf carries everything on it, and each of these jars weighs 100 g. How much "
      + "does that leave for a newt?",
    par: 236,
    solution: [Cue { at: 0.5, length: 156 }, Cue { at: 9.0, length: 230 }],
    start: room.finish(250.0, :right, Tank { left: 30.0, right: 310.0 }),
  }
}

pub fn dead_weight() -> Puzzle {
  var room = Fittings()
  room.oak(0, 0.0, 480.0)
  room.put(:iron, 0, 400.0, 500)
  room.oak(0, 680.0, 800.0)
  room.plank(1, 0.0, 800.0, 1200)
  room.oak(2, 0.0, 240.0)
  room.oak(2, 345.0, 800.0)
  room.jars(2, [50.0, 750.0])
  room.jar_shelf(3, 500.0, 800.0)
  room.jar_shelf(4, 630.0, 800.0)
  Puzzle {
    title: "Dead Weight",
    brief: "He pushes anything lighter than himself. To break the long board alone he'd have to "
      + "outgrow the gap, so send some help down first.",
    par: 198,
    solution: [Cue { at: 0.2, length: 174 }, Cue { at: 9.5, length: 193 }],
    start: room.finish(200.0, :left, Tank { left: 140.0, right: 440.0 }),
  }
}

pub fn soft_landing() -> Puzzle {
  var room = Fittings()
  room.oak(0, 0.0, 100.0)
  room.oak(0, 170.0, 600.0)
  room.put(:cushion, 0, 225.0, 400)
  room.put(:jar, 0, 570.0, 350)
  room.oak(0, 700.0, 800.0)
  room.seesaw(1, 10.0, 340.0, Pivot { x: 90.0, dips: :right, balances: 50 })
  room.seesaw(2, 230.0, 580.0, Pivot { x: 320.0, dips: :right, balances: 50 })
  room.plank(3, 480.0, 800.0, 1400)
  room.jar_shelf(3, 0.0, 230.0)
  room.jar_shelf(4, 0.0, 300.0)
  Puzzle {
    title: "Soft Landing",
    brief: "A jar is blocking the way down. It'll survive the fall if it lands on the cushion, so "
      + "think about which he should push first.",
    par: 192,
    solution: [
      Cue { at: 0.2, length: 150 },
      Cue { at: 3.3, length: 162 },
      Cue { at: 12.0, length: 187 },
    ],
    start: room.finish(400.0, :right, Tank { left: 510.0, right: 790.0 }),
  }
}

pub fn avalanche() -> Puzzle {
  var room = Fittings()
  room.oak(0, 0.0, 200.0)
  room.plank(0, 200.0, 480.0, 600)
  room.put(:book, 0, 425.0, 400, lane: :back)
  room.oak(0, 480.0, 800.0)
  room.plank(1, 200.0, 480.0, 1200)
  room.put(:book, 1, 255.0, 500, lane: :back)
  room.plank(2, 200.0, 480.0, 2100)
  room.put(:iron, 2, 340.0, 600, lane: :back)
  room.plank(3, 200.0, 480.0, 1900)
  room.jar_shelf(1, 680.0, 800.0)
  room.jar_shelf(3, 680.0, 800.0)
  room.jar_shelf(4, 570.0, 800.0)
  Puzzle {
    title: "Avalanche",
    brief: "Whatever falls adds its weight to the next shelf. Do the sums before he sets foot on "
      + "the first board, and notice how small the tank is.",
    par: 190,
    solution: [Cue { at: 0.3, length: 185 }],
    start: room.finish(520.0, :right, Tank { left: 240.0, right: 445.0 }),
  }
}

pub fn counterweight() -> Puzzle {
  var room = Fittings()
  room.plank(0, 0.0, 230.0, 1000)
  room.put(:iron, 0, 140.0, 600, lane: :back)
  room.plank(0, 230.0, 450.0, 400)
  room.oak(0, 450.0, 800.0)
  room.oak(1, 0.0, 100.0)
  room.seesaw(1, 100.0, 490.0, Pivot { x: 295.0, dips: :right, balances: 100 })
  room.oak(1, 490.0, 630.0)
  room.oak(2, 0.0, 630.0)
  room.jars(2, [50.0, 115.0])
  room.put(:iron, 2, 590.0, 3000)
  room.plank(2, 630.0, 800.0, 700)
  room.jar_shelf(3, 0.0, 300.0)
  room.jar_shelf(4, 0.0, 170.0)
  Puzzle {
    title: "Counterweight",
    brief: "This time the blue board mustn't tip. Something heavy on its other end would hold it "
      + "level while he crosses.",
    par: 198,
    solution: [
      Cue { at: 0.5, length: 155 },
      Cue { at: 3.8, length: 161 },
      Cue { at: 10.0, length: 193 },
    ],
    start: room.finish(700.0, :left, Tank { left: 530.0, right: 780.0 }),
  }
}

pub fn final_exam() -> Puzzle {
  var room = Fittings()
  room.oak(0, 0.0, 240.0)
  room.seesaw(0, 240.0, 560.0, Pivot { x: 470.0, dips: :left, balances: 180 })
  room.oak(0, 560.0, 800.0)
  room.oak(1, 0.0, 560.0)
  room.jar_pair(1, 440.0, 145)
  room.plank(1, 560.0, 800.0, 450)
  room.plank(2, 190.0, 430.0, 900)
  room.jars(2, [230.0])
  room.oak(2, 520.0, 800.0)
  room.oak(3, 0.0, 350.0)
  room.put(:iron, 3, 300.0, 900)
  room.jar_shelf(3, 630.0, 800.0)
  room.plank(4, 270.0, 470.0, 2000)
  room.jar_shelf(4, 680.0, 800.0)
  Puzzle {
    title: "The Final Exam",
    brief: "Tip, squeeze, crack, stride, tiptoe, shove and splash. The whole class is watching.",
    par: 230,
    solution: [
      Cue { at: 0.8, length: 135 },
      Cue { at: 9.0, length: 186 },
      Cue { at: 16.0, length: 225 },
    ],
    start: room.finish(720.0, :left, Tank { left: 210.0, right: 450.0 }),
  }
}
