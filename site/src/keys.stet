// The keyboard's shortcuts.
import widgets/shortcuts { Command }
import ./desk
import ./tools { Tool }

type Action = tool(Tool) | undo | redo | pause | drop_stroke

live commands = Tool.all.map(tool => Command {
  id: Action.tool(tool),
  label: tool.title,
  keys: tool.key,
})
  + [
    Command { id: Action.undo, label: "Undo", keys: "mod+z" },
    Command { id: Action.redo, label: "Redo", keys: "mod+shift+z" },
    Command { id: Action.pause, label: "Pause or go on", keys: "p" },
    Command { id: Action.drop_stroke, label: "Give up this stroke", keys: "escape" },
  ]

var listener = shortcuts.Listener()

// The page has nowhere to type. A menu counts as a text field, and would take a tool's letter as
// the start of one of its own choices.
pub fn press(event: KeyEvent) {
  action = @listener.press(KeyEvent { ..event, in_text_field: false }, @commands) else return
  match action {
    :tool(tool) => desk.choose_tool(tool)
    :undo => desk.undo_change()
    :redo => desk.redo_change()
    :pause => desk.pause_or_go_on()
    :drop_stroke => desk.drop_stroke()
  }
}
