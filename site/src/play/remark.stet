// The line that tells the player what has happened or what to do, and when it changes.
import ../rules/cupboard { Cupboard }
import ../rules/measures {
  Grams, Length, Specks, length_text, short_length_text, specks, weight_text,
}
import ./events { Event }

pub type Remark =
  | opening
  | watch
  | resume
  | too_long
  | stuck
  | cracked(load: Specks, strength: Grams)
  | tipped
  | smashed
  | cushioned
  | stepped_over(length: Length, fits: Int)
  | too_heavy(Specks)

pub fn Remark.text(self) -> Text {
  match self {
    :opening => "Hold Space, the button or the cupboard. A tap adds a millimeter."
    :watch => "Watch when the charm starts and stops."
    :resume => "Back he goes. Resume when you're ready."
    :too_long => "He's too long for his tank, so you'll have to restart."
    :stuck => "Stuck? He can't shrink, but you can restart."
    :cracked(load, strength) => {
      "Crack! That was {weight_text(load)} on a board marked {weight_text(specks(strength))}."
    }
    :tipped => "Over it tips!"
    :smashed => "Smash! That's a jar gone."
    :cushioned => "The cushion caught it."
    :stepped_over(length, fits) => {
      "At {length_text(length)}, he steps over a gap that fits {short_length_text(fits)}."
    }
    :too_heavy(weight) => "To push that, he has to weigh more than {weight_text(weight)}."
  }
}

pub fn Remark.after_back(game: Cupboard) -> Remark {
  if game.has_outgrown_tank() { :too_long } else { :resume }
}

// `game` and `is_stuck` are as that tick left them.
pub fn Remark.after_tick(self, events: [Event], game: Cupboard, is_stuck: Bool) -> Remark {
  if is_stuck { return :stuck }
  for event in reverse events {
    if remark_on(event, game) is some(remark) { return remark }
  }

  if self == :resume { :opening } else { self }
}

// Not every event needs explaining.
fn remark_on(event: Event, game: Cupboard) -> Remark? {
  match event {
    :cracked(shelf, load) => :cracked(load, game.shelves[shelf].strength)
    :tipped => :tipped
    :smashed(_, _) => :smashed
    :cushioned => :cushioned
    :stepped_over(fits) => :stepped_over(game.newt.length, fits)
    :turned(some(weight)) => :too_heavy(weight)
    :turned(none) | :landed(_, _) | :splashed(_, _) => none
  }
}
