import ./charm { CharmButton }
import ./gauges { Gauges }
import ./stage { Stage }

view Page() {
  <main
    class="dark"
    on.keydown={if event.key == " " { charm.press_key(event) }}
    on.keyup={charm.release_key(event)}
    on.pointerup={charm.release_pointer(event)}
    on.pointercancel={charm.release_pointer(event)}
  >
    <Stage/>
    <section class="desk" aria-label="The newt"><Gauges/><CharmButton/></section>
  </main>
}
