// The commands other than the charm. One list feeds both their buttons and their keys.
import icons { Icon }
import widgets/shortcuts { Command }
import widgets/tooltips
import ./cards
import ./session
import ./sound

type Action = restart | back | pause | demonstrate | lessons | mute

var listener = shortcuts.Listener()

live commands: List<Command<Action>> = [
  Command { id: Action.restart, label: "Restart", keys: "r" },
  Command { id: Action.back, label: "Back", keys: "b" },
  Command {
    id: Action.pause,
    label: if session.is_paused { "Resume" } else { "Pause" },
    keys: "p",
  },
  Command { id: Action.demonstrate, label: "Show me", keys: "s" },
  Command { id: Action.lessons, label: "Lessons", keys: "l" },
  Command { id: Action.mute, label: if sound.is_muted { "Unmute" } else { "Mute" }, keys: "m" },
]

pub fn press_shortcut(event: KeyEvent) {
  if not event.repeat and @listener.press(event, @commands) is some(id) { run(id) }
}

fn run(id: Action) {
  sound.wake()
  match id {
    :restart => session.restart()
    :back => session.go_back()
    :pause => session.toggle_pause()
    :demonstrate => session.demonstrate()
    :lessons => cards.show_report()
    :mute => sound.toggle()
  }
}

pub view Toolbar() {
  <div class="toolbar">
    for command in @commands key command.id {
      <button
        class="ghost"
        data-tip={command.label}
        data-tip-keys={command.keys.upper_ascii()}
        disabled={command.id == :back and not session.attempt.can_go_back()}
        on.click={run(command.id)}
      >
        <ActionIcon id={command.id}/>
        {command.label}
      </button>
    }
  </div>
  <tooltips.Tooltips/>
}

view ActionIcon(id: Action) {
  match id {
    :restart => <Icon name={icons.rotate_ccw}/>
    :back => <Icon name={icons.skip_back}/>
    :pause => <Icon name={if session.is_paused { icons.play } else { icons.pause }}/>
    :demonstrate => <Icon name={icons.lightbulb}/>
    :lessons => <Icon name={icons.book_open}/>
    :mute => <Icon name={if sound.is_muted { icons.volume_x } else { icons.volume_2 }}/>
  }
}
