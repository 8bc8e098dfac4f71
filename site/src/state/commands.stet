// The keyboard's shortcuts.
import widgets/shortcuts { Command }
import ./editor { Tool }
import ./job
import ./screens

pub type Shortcut = pick(Tool) | remove | back_out | undo | redo

pub const all: List<Command<Shortcut>> = [
  Command { id: :pick(:move), label: "Move things", keys: "v" },
  Command { id: :pick(:beam), label: "Draw a beam", keys: "b" },
  Command { id: :pick(:duct), label: "Draw a duct", keys: "d" },
  Command { id: :pick(:box), label: "Place a box", keys: "x" },
  Command { id: :remove, label: "Remove what's selected", keys: "delete" },
  Command { id: :back_out, label: "Cancel a drag", keys: "escape" },
  Command { id: :undo, label: "Undo", keys: "mod+z" },
  Command { id: :redo, label: "Redo", keys: "mod+shift+z" },
]

// These do the same as others, so they're left off the help sheet.
const other_spellings: List<Command<Shortcut>> = [
  Command { id: :remove, label: "Remove what's selected", keys: "backspace" },
  Command { id: :redo, label: "Redo", keys: "mod+y" },
]

var listener = shortcuts.Listener()

pub fn press(event: KeyEvent) {
  // Nothing should change the plan while it's out of sight.
  if screens.current != :plan { return }
  shortcut = @listener.press(event, all + other_spellings) else return
  match shortcut {
    :pick(tool) => editor.pick_tool(tool)
    :remove => editor.remove_selection()
    :back_out => editor.back_out()
    :undo => {
      editor.abandon()
      job.step_back()
    }
    :redo => {
      editor.abandon()
      job.step_forward()
    }
  }
}
