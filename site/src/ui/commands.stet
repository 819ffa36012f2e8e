// Everything that a button or a key can do.
import widgets/shortcuts
import ./garden
import ./inspector
import ./stage

pub table Command | label: Str              | keys: Str {
  fertilize       | "Fertilize"             | "f"
  cut             | "Cut"                   | "c"
  move            | "Move"                  | "m"
  inspect         | "Inspect"               | "e"
  undo            | "Undo"                  | "z"
  prices          | "Prices"                | "p"
  pause           | "Pause"                 | "s"
  hurry           | "Hurry"                 | "h"
  about           | "About"                 | "?"
  close_card      | "Close the card"        | "escape"
  shade_first     | "Shade Carmel"          | "1"
  shade_second    | "Shade Marcona"         | "2"
  shade_third     | "Shade Sonora"          | "3"
  shade_fourth    | "Shade Mission"         | "4"
  aim_up          | "Move the marker up"    | "i"
  aim_left        | "Move the marker left"  | "j"
  aim_down        | "Move the marker down"  | "k"
  aim_right       | "Move the marker right" | "l"
  work_up         | "Drag the tool up"      | "shift+i"
  work_left       | "Drag the tool left"    | "shift+j"
  work_down       | "Drag the tool down"    | "shift+k"
  work_right      | "Drag the tool right"   | "shift+l"
  pick            | "Inspect at the marker" | "o"
}

pub var shows_about = false

pub fn all_shortcuts() -> List<shortcuts.Command<Command>> {
  Command.all.map(id => shortcuts.Command { id, label: id.label, keys: id.keys })
}

pub fn run(command: Command) {
  match command {
    :fertilize => garden.choose(:fertilizer)
    :cut => garden.choose(:spade)
    :move => garden.choose(:hand)
    :inspect => garden.choose(:loupe)
    :undo => if not stage.is_pouring { garden.ask_to_undo() }
    :prices => garden.toggle_prices()
    :pause => garden.toggle_pace(:paused)
    :hurry => garden.toggle_pace(:fast)
    :about => @shows_about = not @shows_about
    :close_card => inspector.close()
    :shade_first => garden.toggle_shade(0)
    :shade_second => garden.toggle_shade(1)
    :shade_third => garden.toggle_shade(2)
    :shade_fourth => garden.toggle_shade(3)
    :aim_up => stage.move_marker(0, -1)
    :aim_left => stage.move_marker(-1, 0)
    :aim_down => stage.move_marker(0, 1)
    :aim_right => stage.move_marker(1, 0)
    :work_up => stage.move_marker(0, -1, with_tool: true)
    :work_left => stage.move_marker(-1, 0, with_tool: true)
    :work_down => stage.move_marker(0, 1, with_tool: true)
    :work_right => stage.move_marker(1, 0, with_tool: true)
    :pick => stage.inspect_at_marker()
  }
}
