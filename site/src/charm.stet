// The ways to hold the growth charm, and what's holding it now.
import icons { Icon }
import ./double_click
import ./session
import ./sound

// Each key or finger holds the charm by itself, so letting go of one doesn't end another's hold.
type Hold = key(Text) | pointer(Int)

var holds = Set<Hold>()
pub live is_held = not @holds.is_empty()

pub view CharmButton() {
  <button
    id="charm"
    class="charm primary"
    class.held={@is_held}
    on.pointerdown={press_pointer(event)}
    on.pointermove={}
    on.keydown.enter={press_key(event)}
    on.contextmenu.prevent={}
  >
    <Icon name={icons.wand_sparkles}/>
    "Hold to grow"
  </button>
}

// An element that calls this also needs an on.pointermove, which makes it follow the pointer
// outside its edges until it's let go.
pub action press_pointer(event: PointerEvent) {
  overlap if running

  if event.button != 0 { return }
  if await double_click.outwait(event.id) { hold(:pointer(event.id)) }
}

pub fn release_pointer(event: PointerEvent) {
  release(:pointer(event.id))
  double_click.forget(event.id)
}

pub fn press_key(event: KeyEvent) {
  event.prevent_default()
  if not event.repeat { hold(:key(event.key)) }
}

pub fn release_key(event: KeyEvent) { release(:key(event.key)) }

fn hold(source: Hold) {
  sound.wake()
  if session.attempt.is_demonstration() { return session.restart() }
  session.resume()
  if @holds.is_empty() { session.tap() }
  @holds.add(source)
}

fn release(source: Hold) {
  // A finger allows sound only as it lifts, even if something else has ended its hold.
  sound.wake()
  _ = @holds.swap_remove(source)
}

pub fn end_holds() {
  @holds.clear()
  double_click.forget_all()
}

// A key that's let go in another window is never reported, and he'd go on growing.
task release_on_leaving {
  loop {
    await Window.wait_for(["blur", "visibilitychange"])
    end_holds()
  }
}
