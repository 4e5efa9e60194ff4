// What the cupboard's labels say, and where they hang. The player plans by these figures.
import ../rules/cupboard { Cupboard, total_load }
import ../rules/gap { narrow_gaps }
import ../rules/measures { short_length_text, shown_grams, specks, weight_text }
import ../rules/space { Side, floor_y }

// A limit on weight has the share of it that's in use.
pub type Limit = weight(share: F64) | length(is_outgrown: Bool)

// `subject` is for those who can't see where the label hangs. When it's enlarged, it `spreads` to
// just one side if there's a pin on the other that it mustn't hide.
pub data Label { subject: Text, text: Text, x: F64, y: F64, limit: Limit, spreads: Side? = none }

// What's drawn on it, which is crossed out once he has outgrown its opening.
pub fn Label.writing(self) -> Text {
  if @limit == :length(true) { "✕ {@text}" } else { @text }
}

// They're in order from the top down.
pub fn labels_of(game: Cupboard) -> List<Label> {
  claim every i in 0..game.shelves.size {
    if needs_load_label(game, i) {
      any label in result { gives_load(label, game, i) }
    }
  }

  var labels = List<Label>()
  for index in 0..game.shelves.size {
    if shelf_label(game, index) is some(label) { labels.push(label) }
  }

  for gap in narrow_gaps(game.shelves) {
    labels.push(opening_label(game, "Gap", gap.fits(), gap.middle(), gap.y + 76.0))
  }

  for thing in game.things {
    if thing.lane is :near(fits) and not thing.is_broken and thing.body.is_standing(game.shelves) {
      labels.push(opening_label(game, "Pair of jars", fits, thing.body.x, thing.body.y + 48.0))
    }
  }

  labels.push(opening_label(game, "Tank", game.tank.fits(), game.tank.middle(), floor_y + 20.0))
  labels.sorted_by(label => (label.y, label.x))
}

// Every unbroken board does, except oak that's under three quarters of its 5,000 g.
spec fn needs_load_label(game: Cupboard, index: Int) -> Bool {
  shelf = game.shelves[index]
  not shelf.is_broken and (shelf.strength != 5000 or total_load(game, index) >= 3750 * 10_000)
}

spec fn gives_load(label: Label, game: Cupboard, index: Int) -> Bool {
  grams = (total_load(game, index) + 9_999) / 10_000
  strength = Int(game.shelves[index].strength)
  0 <= grams <= Int.max_value()
    and label.text == "{grams.with_commas()} of {strength.with_commas()} g"
}

fn opening_label(game: Cupboard, subject: Str, fits: Int, x: F64, y: F64) -> Label {
  claim result.limit == :length(game.newt.length > fits)

  text = "fits {short_length_text(fits)}"
  Label { subject, text, x, y, limit: :length(game.newt.length > fits) }
}

// Oak has its strength written on its edge, and only needs a label when it's in danger.
fn shelf_label(game: Cupboard, index: Int) -> Label? {
  claim if needs_load_label(game, index) {
    result is some(label) and gives_load(label, game, index)
  }

  shelf = game.shelves[index]
  if shelf.is_broken { return none }
  strain = game.strain_on(index)
  if shelf.is_oak() and strain < 0.75 { return tipping_label(game, index) }

  load = shown_grams(game.load_on(index)).with_commas()
  Label {
    subject: "Board",
    text: "{load} of {weight_text(specks(shelf.strength))}",
    x: (shelf.left + shelf.right) / 2.0,
    y: shelf.y + 32.0,
    limit: :weight(strain),
  }
}

// This gives what he'd have to weigh at the very end, allowing for what else is on the board.
fn tipping_label(game: Cupboard, index: Int) -> Label? {
  shelf = game.shelves[index]
  pivot = try shelf.pivot
  if shelf.is_tipped() { return none }

  of_things = game.leverage_of_things(index)
  needed = max(F64(pivot.balances) - of_things, 1.0)
  end = if pivot.dips == :left { shelf.left } else { shelf.right }
  Label {
    subject: "Blue board",
    text: "tips at {needed.to_fixed(0)} g",
    x: end - pivot.dips.sign * 88.0,
    y: shelf.y + 46.0,
    limit: :weight((game.leverage_on(index) - of_things) / needed),
    spreads: pivot.dips,
  }
}
