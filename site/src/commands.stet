// What the buttons and the keyboard's shortcuts do.
import icons { Icon }
import widgets/shortcuts
import ./document
import ./rules/ship { Battery, Machine }
import ./sections
import ./ship_file

pub table Command | label: Str        | keys: Str {
  add_battery     | "Add a battery"   | "alt+b"
  add_strip       | "Add a strip"     | "alt+s"
  add_machine     | "Add a machine"   | "alt+m"
  duplicate       | "Duplicate"       | "alt+c"
  remove          | "Remove"          | "delete"
  deselect        | "Close details"   | "escape"
  undo            | "Undo"            | "mod+z"
  redo            | "Redo"            | "mod+shift+z"
  download        | "Download a copy" | "mod+s"
  help            | "How it works"    | "?"
}

const new_battery = Battery { watt_hours: 200, usable_percent: 80, own_watts: 15, max_watts: 900 }
const new_machine = Machine { role: :computer, watts: 100, shutdown_seconds: 60 }

pub var shows_help = false

pub fn close_help() { @shows_help = false }

pub live available = Command.all.filter(command => is_available(command)).map(as_shortcut)

pub fn as_shortcut(command: Command) -> shortcuts.Command<Command> {
  shortcuts.Command { id: command, label: command.label, keys: command.keys }
}

fn is_available(command: Command) -> Bool {
  shows_outline = sections.current == :outline
  match command {
    :add_battery | :add_strip | :add_machine => shows_outline
    :duplicate | :remove | :deselect => shows_outline and document.selected is not none
    :undo => document.can_undo
    :redo => document.can_redo
    :download | :help => true
  }
}

pub fn run(command: Command) {
  match command {
    :add_battery => document.add("Battery", :battery(new_battery))
    :add_strip => document.add("Strip", :strip)
    :add_machine => document.add("Machine", :machine(new_machine))
    :duplicate => document.duplicate_selected()
    :remove => document.remove_selected()
    :deselect => document.select(none)
    :undo => document.undo()
    :redo => document.redo()
    :download => ship_file.download()
    :help => @shows_help = true
  }
}

pub view CommandButton(command: Command, icon: icons.Drawing) {
  <button
    class="ghost icon small"
    aria-label={command.label}
    data-tip={command.label}
    disabled={not is_available(command)}
    on.click={run(command)}
  >
    <Icon name={icon}/>
  </button>
}
