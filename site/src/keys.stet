// The keyboard. One list feeds both the handlers and the help sheet.
import widgets/shortcuts { Command }
import ./game
import ./holds { Hold }
import ./physics/tape { Tape }
import ./unit_choice

pub type Action =
  | hold(Hold)
  | turn_over
  | bounce
  | waggle
  | hook
  | release
  | slow_motion
  | odd_jobs
  | feet_and_inches

pub const commands: List<Command<Action>> = [
  Command { id: :hold(:feed_out), label: "Feed out", keys: "d" },
  Command { id: :hold(:wind_in), label: "Wind in", keys: "a" },
  Command { id: :hold(:tilt_up), label: "Tilt up", keys: "w" },
  Command { id: :hold(:tilt_down), label: "Tilt down", keys: "s" },
  Command { id: :hold(:move_left), label: "Move left", keys: "left" },
  Command { id: :hold(:move_right), label: "Move right", keys: "right" },
  Command { id: :hold(:move_up), label: "Move up", keys: "up" },
  Command { id: :hold(:move_down), label: "Move down", keys: "down" },
  Command { id: :turn_over, label: "Turn over", keys: "t" },
  Command { id: :bounce, label: "Bounce", keys: "b" },
  Command { id: :waggle, label: "Waggle", keys: "g" },
  Command { id: :hook, label: "Hook or fetch", keys: "h" },
  Command { id: :release, label: "Release", keys: "r" },
  Command { id: :slow_motion, label: "Slow motion", keys: "z" },
  Command { id: :odd_jobs, label: "Odd jobs or quit", keys: "j" },
  Command { id: :feet_and_inches, label: "Feet and inches", keys: "u" },
]

var listener = shortcuts.Listener()

pub fn press(event: KeyEvent) {
  // A key never swaps in a fresh tape, which would be a way round the fold rules.
  claim before Tape.new(_) { false }

  action = @listener.press(event, commands) else return
  if event.repeat { return }
  match action {
    :hold(hold) => game.begin(hold, :shortcut(event.code))
    :turn_over => game.turn_over()
    :bounce => game.shake(:bounce)
    :waggle => game.shake(:waggle)
    :hook => game.hook_or_fetch()
    :release => game.toggle_lock()
    :slow_motion => game.toggle_slow_motion()
    :odd_jobs => game.begin_or_quit_round()
    :feet_and_inches => unit_choice.toggle()
  }
}

// A Mac doesn't report a key that comes up while Command is down, so that ends every key's hold.
pub fn lift(event: KeyEvent) {
  claim before Tape.new(_) { false }

  game.end_all(holder => match holder {
    :shortcut(code) | :button_key(code) => code == event.code or event.key == "Meta"
    :pointer(_) | :screen_reader => false
  })
}
