import widgets/shortcuts

pub type Action = swap_brush | hint | undo | redo

pub const commands: List<shortcuts.Command<Action>> = [
  shortcuts.Command { id: Action.swap_brush, label: "Swap brushes", keys: "b" },
  shortcuts.Command { id: Action.hint, label: "Ask for, or follow, a hint", keys: "h" },
  shortcuts.Command { id: Action.undo, label: "Undo", keys: "mod+z" },
  shortcuts.Command { id: Action.redo, label: "Redo", keys: "mod+shift+z" },
]
