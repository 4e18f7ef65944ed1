// The keyboard's shortcuts. The same list runs them and fills the help.
import widgets/shortcuts
import ../rules/project { Strength }
import ./grid
import ./painting
import ./saved
import ./workspace

pub type Action = brush(Strength?) | switch_order | undo | redo | cancel_stroke | help

pub var is_help_open = false

pub fn show_help(is_open: Bool) { @is_help_open = is_open }

pub live commands: List<shortcuts.Command<Action>> = [
  command(:brush(:weak), "Weak brush", "1"),
  command(:brush(:medium), "Medium brush", "2"),
  command(:brush(:strong), "Strong brush", "3"),
  command(:brush(none), "Eraser", "0"),
  command(:cancel_stroke, "Cancel a stroke", "escape"),
  command(:switch_order, "Switch the grid's order", "u"),
  command(:undo, "Undo", "mod+z"),
  command(:redo, "Redo", "mod+shift+z"),
  command(:help, "Help", "?"),
]

fn command(id: Action, label: Str, keys: shortcuts.Keys) -> shortcuts.Command<Action> {
  shortcuts.Command { id, label, keys }
}

pub fn run(chosen: Action) {
  // Any of the others may move the rows under the pointer, so it ends the stroke.
  if chosen is not :brush(_) { painting.cancel_stroke() }
  match chosen {
    :brush(strength) => painting.choose_brush(strength)
    :switch_order => grid.show_untangled(not grid.is_untangled)
    :undo => saved.step(:back)
    :redo => saved.step(:forward)
    :cancel_stroke => {}
    :help => show_help(true)
  }
}
