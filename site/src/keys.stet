// The shortcuts that work anywhere on the page.
import widgets/shortcuts { Command, Listener }
import ./rigging
import ./show

pub type Order = start_or_stop | hurry | undo

pub live commands: List<Command<Order>> = [
  Command { id: :start_or_stop, label: "Start, or go back", keys: "s" },
  Command { id: :hurry, label: "Hurry his lunch", keys: "h" },
  Command { id: :undo, label: "Undo a change", keys: "mod+z" },
]

var listener = Listener()

pub fn press(event: KeyEvent) {
  if event.key == "Escape" { rigging.let_go() }
  order = @listener.press(event, @commands) else return

  // The others are switches, which a held key would turn on and off.
  if event.repeat and order != :undo { return }
  match order {
    :start_or_stop => show.start_or_stop()
    :hurry => show.toggle_hurry()
    :undo => if show.is_rigging { rigging.undo() }
  }
}
