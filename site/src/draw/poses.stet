// Where the newt's portrait goes, and how it's turned, for each thing that he can be doing.
import browser
import math { pi }
import ../rules/body { rim_y, tank_bottom_y }
import ../rules/cupboard { Cupboard }
import ../rules/walker { ticks_to_turn }
import ./brush { Pen, placed }
import ./portrait { Mood, draw_portrait }

// `turn` goes from -1 when he faces left to 1 when he faces right. `pitch` lowers his nose.
type Pose { x: F64, y: F64, turn: F64, pitch: F64 = 0.0, stride: F64, mood: Mood = :startled }

pub fn draw_newt(pen: Pen, game: Cupboard, seconds: F64) {
  pose = pose_of(game, seconds)
  size = F64(game.newt.length) / 100.0
  placed(pen, pose.x, pose.y - 14.0 * size, () => {
    pen.scale(size * max(pose.turn.abs(), 0.25).copysign(pose.turn), size)
    pen.rotate(pose.pitch)
    pen.translate(0, 14)
    draw_portrait(pen, pose.stride, pose.mood, seconds)
  })
}

fn pose_of(game: Cupboard, seconds: F64) -> Pose {
  body = game.walker.body
  flailing = Pose { x: body.x, y: body.y, turn: game.walker.facing.sign, stride: seconds * 24.0 }
  match body.place {
    :shelf(_) if body.is_standing(game.shelves) => walking(game)
    :shelf(index) => Pose { ..flailing, pitch: game.shelves[index].tilt }
    :air => Pose { ..flailing, pitch: min(body.speed_y / 260.0, 1.3) }
    :floor => Pose { ..flailing, y: body.y + 18.0, stride: 0.0, mood: :offended }
    :rim => {
      // His tail is longer than his head, so his middle is a little behind his feet.
      x = game.tank.middle() + flailing.turn * 0.05 * F64(game.newt.length)
      Pose { ..flailing, x, y: body.y + 22.0, mood: :straining }
    }
    :water => swimming(game, seconds)
  }
}

fn walking(game: Cupboard) -> Pose {
  (body, facing) = (game.walker.body, game.walker.facing.sign)
  var pose = Pose {
    x: body.x,
    y: body.y,
    turn: facing,
    stride: facing * body.x / 8.5,
    mood: :content,
  }

  if game.newt.is_growing() { pose.mood = :startled }
  if game.walker.gait == :pushing { pose.mood = :straining }
  if game.walker.gait is :turning(ticks_left, _) {
    pose.turn *= (pi * F64(ticks_left) / F64(ticks_to_turn)).cos()
  }

  pose
}

// His dive levels out as he sinks, and becomes lengths of the tank.
fn swimming(game: Cupboard, seconds: F64) -> Pose {
  body = game.walker.body
  depth = (body.y - rim_y) / (tank_bottom_y - rim_y)
  room = F64(game.tank.fits() - game.newt.length) * 0.45
  Pose {
    x: blend(body.x, game.tank.middle() + room * (seconds * 1.2).sin(), depth.sqrt()),
    y: blend(rim_y + 30.0, rim_y + 115.0 + 9.0 * (seconds * 2.0).sin(), depth.sqrt()),
    turn: blend(game.walker.facing.sign, (4.0 * (seconds * 1.2).cos()).clamp(-1.0, 1.0), depth),
    pitch: blend(1.3, 0.0, depth.sqrt()),
    stride: seconds * 6.0,
    mood: :content,
  }
}

fn blend(from: F64, to: F64, share: F64) -> F64 { from + (to - from) * share }
