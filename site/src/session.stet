// What's being played, and what a player can do with it.
import ./address
import ./cards
import ./charm
import ./paper { Paper }
import ./play/attempt { Attempt }
import ./play/events { Event }
import ./play/marks { Stars, mark }
import ./saved_stars

pub var paper = address.paper_named() else Paper.lesson(saved_stars.lesson_to_do)
pub live puzzle = @paper.puzzle()
pub var attempt = Attempt(@puzzle)
pub var is_paused = false
pub live ending = @attempt.game.ending()

pub fn stars() -> Stars { mark(@attempt.game, @puzzle.par).stars() }

pub fn begin(chosen: Paper) {
  @paper = chosen
  @attempt = Attempt(@puzzle)
  @is_paused = false
  cards.close()
  charm.end_holds()
  Window.focus("charm")
}

pub fn restart() { begin(@paper) }

pub fn demonstrate() {
  restart()
  @attempt = Attempt.demonstration(@puzzle)
}

pub fn go_back() {
  claim never uses Storage
  claim never uses begin

  if not @attempt.go_back() { return }
  @is_paused = true
  cards.close()
  charm.end_holds()
}

pub fn tap() { @attempt.tap() }

pub fn resume() { @is_paused = false }

pub fn toggle_pause() { @is_paused = not @is_paused }

pub fn advance(seconds: F64) -> List<Event> { @attempt.advance(seconds, charm.is_held) }
