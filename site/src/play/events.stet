// What happened in a tick, which is found by comparing the game before and after it. Sounds,
// effects and remarks all hang on these, so the rules needn't know about any of them.
import ../rules/body { Body }
import ../rules/cupboard { Cupboard }
import ../rules/gap { narrow_gaps }
import ../rules/measures { Specks }

pub type Event =
  | cracked(shelf: Int, load: Specks)
  | tipped
  | smashed(thing: Int, body: Body)
  | cushioned
  | landed(body: Body, weight: Specks)
  | splashed(body: Body, weight: Specks)
  | stepped_over(fits: Int)
  | turned(too_heavy: Specks?)

pub fn events_between(before: Cupboard, after: Cupboard) -> List<Event> {
  newt_events(before, after) + shelf_events(before, after) + thing_events(before, after)
}

fn newt_events(before: Cupboard, after: Cupboard) -> List<Event> {
  var events = List<Event>()
  (was, now) = (before.walker, after.walker)
  if arrival(was.body, now.body, after.newt.weight()) is some(event) { events.push(event) }
  if now.facing != was.facing and now.gait is :turning(_, too_heavy) {
    events.push(:turned(too_heavy))
  }

  if was.body.place is :shelf(from) and now.body.place is :shelf(to) and from != to {
    for gap in narrow_gaps(after.shelves) {
      if gap.y == now.body.y and gap.left < now.body.x < gap.right {
        events.push(:stepped_over(gap.fits()))
      }
    }
  }

  events
}

fn shelf_events(before: Cupboard, after: Cupboard) -> List<Event> {
  var events = List<Event>()
  for index, now in after.shelves {
    was = before.shelves[index]
    if now.is_broken and not was.is_broken { events.push(:cracked(index, before.load_on(index))) }
    if now.is_tipped() and not was.is_tipped() { events.push(:tipped) }
  }

  events
}

fn thing_events(before: Cupboard, after: Cupboard) -> List<Event> {
  var events = List<Event>()
  for index, now in after.things {
    was = before.things[index]
    event = arrival(was.body, now.body, now.weight()) else continue
    if now.kind == :jar and not was.is_broken and event is :landed(_, _) {
      events.push(if now.is_broken { :smashed(index, now.body) } else { :cushioned })
    } else {
      events.push(event)
    }
  }

  events
}

fn arrival(was: Body, now: Body, weight: Specks) -> Event? {
  if was.place != :air or now.place == :air { return none }
  if now.place == :water { :splashed(now, weight) } else { :landed(now, weight) }
}
