// What's being played, and what the player is holding down.
import ./lessons/attempt { Attempt }
import ./lessons/syllabus { lessons }

// Each key or finger holds the charm by itself, so letting go of one doesn't end another's hold.
pub type Hold = key(Text) | pointer(Int)

pub var attempt = Attempt(lessons[0])
var holds = Set<Hold>()

pub live is_held = not @holds.is_empty()

pub fn hold(source: Hold) {
  @holds.add(source)
  @attempt.tap()
}

pub fn release(source: Hold) { _ = @holds.swap_remove(source) }

task play {
  var last_frame = await Window.next_frame()
  loop {
    now = await Window.next_frame()

    // A hidden tab gets no frames, so a long gap counts as a short one.
    @attempt.advance(min(now - last_frame, 100.0) / 1000.0, @is_held)
    last_frame = now
  }
}

// A key that's let go in another window is never reported, and he'd go on growing.
task release_on_leaving {
  loop {
    await Window.wait_for(["blur", "visibilitychange"])
    @holds.clear()
  }
}
