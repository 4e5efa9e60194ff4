// The six kinds of step. A quiz's brief uses these names.
pub type Step =
  | crack    // A board cracks.
  | tip      // A blue board tips.
  | shove    // He pushes a thing off a shelf, and its weight helps to crack or tip a board below.
  | squeeze  // He slips between a pair of jars.
  | drop     // He drops through a marked gap.
  | stride   // He steps over one.

// The kinds of step that are taken, in order of first use.
pub fn route_of(steps: [Step]) -> List<Step> {
  var route = List<Step>()
  for step in steps {
    if not route.has(step) { route.push(step) }
  }

  route
}

expect route_of([:tip, :drop, :tip, :crack, :drop]) == [:tip, :drop, :crack]
