// What the keys do.
import widgets/shortcuts { Command }
import ./dialogs
import ./rules/island { Plot, hex_of, plot_at }
import ./session

pub type Shortcut = undo | new_town | help

pub const commands: List<Command<Shortcut>> = [
  Command { id: Shortcut.undo, label: "Undo", keys: "mod+z" },
  Command { id: Shortcut.new_town, label: "New town", keys: "n" },
  Command { id: Shortcut.help, label: "How to play", keys: "?" },
]

var listener = shortcuts.Listener()

pub fn press(event: KeyEvent) {
  shortcut = @listener.press(event, commands) else return

  // There's no redo, so a key that's held down mustn't undo the whole game.
  if event.repeat { return }
  match shortcut {
    :undo => session.undo()
    :new_town => dialogs.show(:new_town)
    :help => dialogs.show(:help)
  }
}

// The plot that an arrow key leads to. No plot is straight above another, so going up or down
// zigzags, and takes the other slope where it meets the sea.
pub fn step(from: Plot, key: Str) -> Plot? {
  is_even_row = hex_of(from).row % 2 == 0
  sides: List<Int> = match key {
    "ArrowRight" => [0]
    "ArrowLeft" => [3]
    "ArrowUp" => if is_even_row { [5, 4] } else { [4, 5] }
    "ArrowDown" => if is_even_row { [1, 2] } else { [2, 1] }
    else => return none
  }

  sides.filter_map(side => plot_at(hex_of(from).across(side))).first() else from
}
