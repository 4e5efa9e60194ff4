import icons { Icon }
import ./session

pub view Toolbar() {
  <div class="toolbar">
    <button class="ghost" on.click={session.restart()}>
      <Icon name={icons.rotate_ccw}/>"Restart"
    </button>
    <button class="ghost" on.click={session.show_syllabus()}>
      <Icon name={icons.book_open}/>"Lessons"
    </button>
  </div>
}
