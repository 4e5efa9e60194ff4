// Moves the game on with each of the browser's frames, and plays the sounds of what happens.
import ./cards
import ./session
import ./sound

task play {
  run while not session.is_paused and cards.open_card != :report

  var last_frame = await Window.next_frame()
  loop {
    now = await Window.next_frame()

    // A hidden tab gets no frames, so a long gap counts as a short one.
    advance(min(now - last_frame, 100.0) / 1000.0)
    last_frame = now
  }
}

fn advance(seconds: F64) {
  length_before = session.attempt.game.newt.length
  for event in session.advance(seconds) { sound.play_event(event) }
  length = session.attempt.game.newt.length
  if length > length_before { sound.play_growth(length) }
}
