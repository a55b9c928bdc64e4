// The things that have a key, and the dialogs that some of them open.
import widgets/shortcuts { Command }
import ./clock
import ./play
import ./preferences
import ./space_key
import ./speaker { Speaker }

pub type Action = tip | turn | pause | new_game | sound | book | help
pub type Sheet = book | help

pub var open_sheet: Sheet? = none
var listener = shortcuts.Listener()

// As a const, this list's keys would have to be proved valid for the claim in app.stet.
pub live all: List<Command<Action>> = [
  Command { id: :tip, label: "Tip the highest marble", keys: "space" },
  Command { id: :turn, label: "Turn the screw, when the pace is By hand", keys: "right" },
  Command { id: :pause, label: "Pause", keys: "p" },
  Command { id: :new_game, label: "Start a new game", keys: "n" },
  Command { id: :sound, label: "Turn the sound on or off", keys: "m" },
  Command { id: :book, label: "Open the pattern book", keys: "b" },
  Command { id: :help, label: "How to play", keys: "?" },
]

live available = @all.filter(command => command.id != :tip or space_key.tips)

pub fn hear(key: KeyEvent) {
  space_key.hold_back(key)
  action = @listener.press(key, @available) else return
  if action == :turn or not key.repeat { run(action) }
}

pub fn run(action: Action) {
  match action {
    :tip => play.tip()
    :turn => clock.turn_by_hand()
    :pause => clock.toggle_pause()
    :new_game => play.start_game()
    :sound => {
      Speaker.wake()
      preferences.toggle_sound()
    }
    :book => open(:book)
    :help => open(:help)
  }
}

fn open(sheet: Sheet) {
  clock.wait_for_player()
  @open_sheet = sheet
}

pub fn close_sheet() { @open_sheet = none }
