// The ways to hold the growth charm.
import icons { Icon }
import ./session

pub view CharmButton() {
  <button
    id="charm"
    class="charm primary"
    class.held={session.is_held}
    on.pointerdown={press_pointer(event)}
    on.pointermove={}
    on.keydown.enter={press_key(event)}
    on.contextmenu.prevent={}
  >
    <Icon name={icons.wand_sparkles}/>
    "Hold to grow"
  </button>
}

// An element that calls this also needs an on.pointermove, which makes it follow the pointer
// outside its edges until it's let go.
pub fn press_pointer(event: PointerEvent) {
  if event.button == 0 { session.hold_when_ready(:pointer(event.id)) }
}

pub fn release_pointer(event: PointerEvent) { session.release(:pointer(event.id)) }

pub fn press_key(event: KeyEvent) {
  event.prevent_default()
  if not event.repeat { session.hold(:key(event.key)) }
}

pub fn release_key(event: KeyEvent) { session.release(:key(event.key)) }
