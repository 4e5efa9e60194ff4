// A card that closes at a click leaves the game under the second half of a double click. So for a
// moment after that, a mouse or a finger has to wait before it can hold the charm.

const wait_time = 400ms

var is_waiting = false

// These have gone down during the wait, and are still down.
var early_pointers = Set<Int>()

// A card calls this for each click, once the button that was clicked has acted.
pub fn hear_click(event: PointerEvent, has_card_closed: Bool) {
  // A click that a key makes has no count, and one outside the card is on the dialog itself.
  if has_card_closed and event.click_count > 0 and not event.target_is_self { start_wait() }
}

action start_wait() {
  restart if running

  @is_waiting = true
  await sleep(wait_time)
  @is_waiting = false
}

// Returns as soon as there's no wait. The result is false if the pointer was forgotten meanwhile.
pub fn outwait(pointer: Int) -> Bool {
  if not @is_waiting { return true }
  @early_pointers.add(pointer)
  await until not @is_waiting
  @early_pointers.swap_remove(pointer)
}

pub fn forget(pointer: Int) { _ = @early_pointers.swap_remove(pointer) }

pub fn forget_all() { @early_pointers.clear() }
