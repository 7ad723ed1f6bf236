// What the keyboard can do.
import widgets/shortcuts
import ./changes
import ./comparison
import ./queue
import ./screens

pub type Action = same | different | later | compare | undo | redo | help

// A question can only be answered while it's on the screen.
pub live available = all_commands().filter(command => {
  (screens.showing is :questions and queue.current is not none)
    or command.id is not (:same | :different | :later)
})

pub fn all_commands() -> List<shortcuts.Command<Action>> {
  [
    shortcuts.Command { id: Action.same, label: "Same cat", keys: "s" },
    shortcuts.Command { id: Action.different, label: "Different cats", keys: "d" },
    shortcuts.Command { id: Action.later, label: "Ask me later", keys: "l" },
    shortcuts.Command { id: Action.compare, label: "Compare any two", keys: "c" },
    shortcuts.Command { id: Action.undo, label: "Undo", keys: "mod+z" },
    shortcuts.Command { id: Action.redo, label: "Redo", keys: "mod+shift+z" },
    shortcuts.Command { id: Action.help, label: "How it works", keys: "?" },
  ]
}

pub fn run(command: Action) {
  match command {
    :same => queue.answer(:same)
    :different => queue.answer(:different)
    :later => queue.postpone()
    :compare => comparison.show_any_two()
    :undo => changes.undo_change()
    :redo => changes.redo_change()
    :help => screens.show_help(true)
  }
}
