// The page's keyboard shortcuts.
import widgets/shortcuts { Command }
import ./actions
import ./hand
import ./readback

pub type Action = fly | sketch | look | less_shift | more_shift | undo | redo | help

pub const all: List<Command<Action>> = [
  Command { id: Action.fly, label: "Fly", keys: "f" },
  Command { id: Action.sketch, label: "Sketch", keys: "s" },
  Command { id: Action.look, label: "See it in 3D", keys: "d" },
  Command { id: Action.less_shift, label: "Undo less lag", keys: "[" },
  Command { id: Action.more_shift, label: "Undo more lag", keys: "]" },
  Command { id: Action.undo, label: "Undo a change to the sketch", keys: "mod+z" },
  Command { id: Action.redo, label: "Redo it", keys: "mod+shift+z" },
  Command { id: Action.help, label: "How to play", keys: "?" },
]

var listener = shortcuts.Listener()
pub var shows_help = false

pub fn press_key(event: KeyEvent) {
  if event.key == "Escape" and not event.repeat {
    if hand.is_holding { hand.cancel() } else { readback.clear_mark() }
  }

  run(@listener.press(event, all) else return)
}

pub fn run(chosen: Action) {
  match chosen {
    :fly => hand.choose(:fly)
    :sketch => hand.choose(:sketch)
    :look => hand.choose(:look)
    :less_shift => actions.shift_by_key(-1)
    :more_shift => actions.shift_by_key(1)
    :undo => actions.undo_by_key()
    :redo => actions.redo_by_key()
    :help => {
      hand.cancel()
      @shows_help = true
    }
  }
}

pub fn close_help() { @shows_help = false }
