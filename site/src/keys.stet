// The keyboard's shortcuts.
import widgets/shortcuts { Command }
import ./desk
import ./rules/calendar { shift_hours }

pub type Action = play | step | speed | adopt | undo | look_back | look_ahead | look_now | help

pub const commands: List<Command<Action>> = [
  Command { id: :play, label: "Run or pause", keys: "p" },
  Command { id: :step, label: "Run one hour", keys: "n" },
  Command { id: :speed, label: "Change speed", keys: "f" },
  Command { id: :adopt, label: "Adopt the plan", keys: "a" },
  Command { id: :undo, label: "Undo", keys: "u" },
  Command { id: :look_back, label: "Look an hour back", keys: "j" },
  Command { id: :look_ahead, label: "Look an hour ahead", keys: "k" },
  Command { id: :look_now, label: "Look at the present", keys: "escape" },
  Command { id: :help, label: "How it works", keys: "?" },
]

// Help is the page's to open, so it does nothing here.
pub fn run(action: Action) {
  match action {
    :play => desk.toggle_play()
    :step => desk.advance()
    :speed => desk.toggle_speed()
    :adopt => desk.adopt()
    :undo => desk.undo()
    :look_back => desk.inspect(max(desk.shown_time - 1, 0))
    :look_ahead => desk.inspect(min(desk.shown_time + 1, shift_hours - 1))
    :look_now => desk.inspect(none)
    :help => {}
  }
}
