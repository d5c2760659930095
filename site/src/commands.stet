// The keyboard's shortcuts.
import widgets/shortcuts { Command }
import ./editor
import ./scout
import ./stage { begin_climb }
import ./tools { Tool }

pub type Order = choose(Tool) | climb | undo | redo | cancel

pub const commands: List<Command<Order>> = [
  Command { id: :choose(:move), label: "Move tool", keys: "m" },
  Command { id: :choose(:rod), label: "Rod tool", keys: "r" },
  Command { id: :choose(:anchor), label: "Anchor tool", keys: "a" },
  Command { id: :choose(:hoof), label: "Hoof tool", keys: "h" },
  Command { id: :choose(:erase), label: "Erase tool", keys: "e" },
  Command { id: :choose(:scout), label: "Scout tool", keys: "s" },
  Command { id: :climb, label: "Start a climb", keys: "c" },
  Command { id: :undo, label: "Undo", keys: "mod+z" },
  Command { id: :redo, label: "Redo", keys: "mod+shift+z" },
  Command { id: :cancel, label: "Drop what you’re holding, or close the map", keys: "escape" },
]

var listener = shortcuts.Listener()

pub fn hear(event: KeyEvent) {
  order = @listener.press(event, commands) else return
  match order {
    :choose(tool) => editor.choose(tool)
    :climb => begin_climb()
    :undo => editor.undo()
    :redo => editor.redo()
    :cancel => {
      editor.cancel()
      scout.close()
    }
  }
}
