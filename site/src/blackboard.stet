import ./rules/measures { short_length_text }
import ./session

pub view Blackboard() {
  <header class="blackboard">
    <h1>"The Class Newt Grows"</h1>
    match session.paper {
      :lesson(index) => <h2>"{index + 1}. {session.puzzle.title}"</h2>
      :quiz(_) => <h2>{session.puzzle.title}</h2>
    }
    <p>{session.puzzle.brief}</p>
    <p class="goal">
      "For ★★★, splash down at {short_length_text(session.puzzle.par)} or less with no jar broken."
    </p>
  </header>
}
