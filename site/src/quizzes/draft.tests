import ../play/marks { mark }
import ./review { review }

test "a seed always gives the same draft, or else has no room for one" (seed: u32) {
  first = draft(seed, "A Draft") catch _ {
    expect draft(seed, "A Draft") fails NoRoom {}
    return
  }

  expect draft(seed, "A Draft") == first
}

test "most drafts earn three stars by the route that was intended, and they use every step" {
  var drafts = 0, sound = List<Draft>()
  for seed in 0..400 {
    it = draft(seed, "A Draft") catch _ { continue }
    shown = review(it.quiz)
    drafts += 1
    if shown.route == it.route and mark(shown.end, it.quiz.par).stars() == 3 { sound.push(it) }
  }

  expect sound.size * 4 > drafts * 3
  expect Step.all.all(step => sound.any(it => it.route.has(step)))
}

test "a draft has a board in every row" {
  for seed in 0..400 {
    it = draft(seed, "A Draft") catch _ { continue }
    expect [0.0, 200.0, 400.0, 600.0, 800.0].all(
      y => it.quiz.start.shelves.any(shelf => shelf.y == y)
    )
  }
}

expect brief_for([:tip, :squeeze]) == "Pencils down, wands up. He has to tip, squeeze and splash."
