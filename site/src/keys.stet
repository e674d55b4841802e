// The keyboard's shortcuts.
import widgets/shortcuts { Command }
import ./opening
import ./ramp { Move, section_count }
import ./session

type Shortcut = play(Move) | new_game

live commands = all_commands()
var listener = shortcuts.Listener()

fn all_commands() -> List<Command<Shortcut>> {
  var all: List<Command<Shortcut>> = [
    Command { id: :play(:discard), label: "Discard", keys: "d" },
    Command { id: :new_game, label: "New game", keys: "n" },
  ]

  for section in 0..section_count {
    all.push(Command {
      id: :play(:place(section)),
      label: "Section {section + 1}",
      keys: "{section + 1}",
    })
  }

  all
}

pub fn press(event: KeyEvent) {
  shortcut = @listener.press(event, @commands) else return
  match shortcut {
    :play(move) => session.play_by_key(event, move)
    :new_game => if not event.repeat { opening.new_game(session.computer_rival) }
  }
}
