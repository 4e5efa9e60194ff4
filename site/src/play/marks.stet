import ../rules/cupboard { Cupboard }
import ../rules/measures { Length }

pub type Stars = Int where 0 <= it <= 3

// There's a star for each of these.
pub data Marks { is_home: Bool, has_spared_jars: Bool, is_within_par: Bool }

pub fn mark(game: Cupboard, par: Length) -> Marks {
  claim (result.stars() > 0) == (game.ending() == :splash)
  claim result.is_home == (game.ending() == :splash)
  spec are_jars_whole = every thing in game.things { thing.kind != :jar or not thing.is_broken }
  claim result.has_spared_jars == (result.is_home and are_jars_whole)
  claim result.is_within_par == (result.is_home and game.newt.length <= par)

  is_home = game.ending() == :splash
  Marks {
    is_home,
    has_spared_jars: is_home and game.jars().broken == 0,
    is_within_par: is_home and game.newt.length <= par,
  }
}

pub fn Marks.stars(self) -> Stars {
  claim result == Int(@is_home) + Int(@has_spared_jars) + Int(@is_within_par)

  [@is_home, @has_spared_jars, @is_within_par].count(is_earned => is_earned)
}
