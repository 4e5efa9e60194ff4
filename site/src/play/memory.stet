// The events of the last moments, which the picture's effects are drawn from.
import ../rules/space { tick_seconds }
import ./events { Event }

// No effect lasts longer than this.
const seconds_remembered = 2.0

pub data Memory { event: Event, age: F64 = 0.0 }

// Ages the memories by a tick, and adds that tick's events.
pub fn remember(edit memories: List<Memory>, events: [Event]) {
  for edit memory in memories { memory.age += tick_seconds }
  memories.retain(memory => memory.age < seconds_remembered)
  for event in events { memories.push(Memory { event }) }
}
