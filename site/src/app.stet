import ./blackboard { Blackboard }
import ./cards { Report, Verdict }
import ./charm { CharmButton }
import ./frames  // Its task runs the game.
import ./gauges { Gauges }
import ./play/attempt { Attempt }
import ./session
import ./stage { Stage }
import ./toolbar { Toolbar }

// Only a press of the charm's key or of a pointer can give a game a tap.
claim never uses Attempt.tap except [charm.press_key, charm.press_pointer]

view Page() {
  live remark = session.attempt.remark

  <main
    class="dark"
    on.keydown={
      if event.key == " " { charm.press_key(event) } else { toolbar.press_shortcut(event) }
    }
    on.keyup={charm.release_key(event)}
    on.pointerup={charm.release_pointer(event)}
    on.pointercancel={charm.release_pointer(event)}
  >
    <Stage/>
    <Blackboard/>
    <section class="desk" aria-label="The newt">
      <Gauges/>
      <p class="remark" role="status">{@remark.text()}</p>
      <CharmButton/>
      <Toolbar/>
    </section>
    if cards.open_card is some(:verdict(ending)) { <Verdict ending={ending}/> }
    if cards.open_card == :report { <Report/> }
  </main>
}
