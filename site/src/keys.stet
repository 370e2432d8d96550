// Playing from the keyboard. A swimmer is picked by its initial.
import widgets/shortcuts
import ./announcing
import ./controls
import ./debrief
import ./regatta
import ./rules/ranking { Swimmer, everyone }
import ./showing

type Shortcut = choose(Swimmer) | back_out | step(Int)

var listener = shortcuts.Listener()

live commands = everyone(regatta.names.size)
    .flat_map(swimmer => commands_for(swimmer, regatta.names[swimmer]))
  + [shortcuts.Command { id: Shortcut.back_out, label: "Clear", keys: "escape" }]
  + step_commands()

// Outside a debrief, the arrow keys are left to scroll.
fn step_commands() -> List<shortcuts.Command<Shortcut>> {
  if showing.mode is not :debrief(_) { return [] }
  [
    shortcuts.Command { id: :step(-1), label: "Previous step", keys: "left" },
    shortcuts.Command { id: :step(1), label: "Next step", keys: "right" },
  ]
}

// An initial can be typed as a small letter or as a capital.
fn commands_for(swimmer: Swimmer, name: Str) -> List<shortcuts.Command<Shortcut>> {
  initial = name.first_bytes(1).lower_ascii()
  ["", "shift+"].map(held => shortcuts.Command {
    id: Shortcut.choose(swimmer),
    label: name,
    keys: "{held}{initial}",
  })
}

pub fn press(event: KeyEvent) {
  shortcut = @listener.press(event, @commands) else return
  if event.repeat and shortcut is not :step(_) { return }
  match shortcut {
    :choose(swimmer) => {
      controls.choose(swimmer)

      // Enter starts the heat from there, where it would otherwise press the last button again.
      Window.focus("stage")
    }
    :step(steps) => debrief.move_by(steps)
    :back_out if showing.mode is :debrief(_) => showing.show_real()
    :back_out => if announcing.is_open { announcing.cancel() } else { regatta.clear_picks() }
  }
}

// This hears Enter on the stage, but leaves it to any button there that has the focus.
pub fn confirm(event: KeyEvent) {
  if not event.target_is_self { return }
  event.prevent_default()
  if announcing.is_open { announcing.announce() } else { regatta.swim() }
}
