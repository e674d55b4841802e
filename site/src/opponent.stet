// The second player.
import ./friend { Friend }
import ./rival { Rival }

pub type Opponent = computer(Rival) | friend(Friend)

pub fn Opponent.title(self) -> Text {
  match self {
    :computer(level) => level.title
    :friend(sender) => sender.name
  }
}
