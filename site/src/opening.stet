// Every way that a game gets onto the screen: from a save, a link, a button or a key.
import router
import widgets/toasts
import ./deal
import ./in_sight
import ./leaving
import ./links
import ./progress { Progress }
import ./rival { Rival }
import ./saved
import ./session

// The game that the page opens with. A saved one carries on even if the address names another,
// since `follow_link` may have to ask before it's left.
pub fn tabs_game() -> Progress {
  saved.game?.with_tidy_names()
    else linked_game(link_in_address())
    else random_game(saved.preferred_rival)
}

// Back can revive an earlier page of the tab, whose game has been played on since.
pub fn catch_up() { open(tabs_game()) }

pub action new_game(computer: Rival) {
  skip if running

  if not await leaving.may_leave() { return }
  saved.prefer(computer)
  open(random_game(computer))
}

pub action retry() {
  skip if running

  if not await leaving.may_leave() { return }
  challenger = session.progress.challenger
  open(Progress { number: session.number, computer: session.computer_rival, challenger })
}

task follow_link {
  link = link_in_address()
  if link is :damaged {
    toasts.show("This link is damaged", kind: :error, duration: 0s)
    clear_address()
    return
  }

  if linked_game(link) is some(linked) and not session.progress.is_same_game(linked) {
    await offer(linked)
  }

  // This comes last, since the tab's race isn't seen again if a link replaces it.
  session.note_seen()
}

fn offer(linked: Progress) {
  second = linked.rival().title()
  detail = if linked.answer is some(player) {
    "The link is to the result of game {linked.number}, between {second} and {player.name}."
  } else {
    "The link is to game {linked.number}, against {second}."
  }

  if await leaving.may_leave(detail: detail) { open(linked) } else { clear_address() }
}

fn open(next: Progress) {
  session.start(next)
  session.note_seen()
  in_sight.show_board()
  clear_address()
}

// Otherwise a reload would follow the link again.
fn clear_address() { router.replace("/") }

fn link_in_address() -> links.Reading { links.read_address(name => router.query(name)) }

fn linked_game(link: links.Reading) -> Progress? {
  match link {
    :no_link | :damaged => none
    :deal(number, rival) => Progress {
      number,
      computer: rival else saved.game?.computer else saved.preferred_rival,
    }
    :friends(sent) => Progress {
      number: sent.number,
      computer: saved.preferred_rival,
      moves: if sent.answer is some(player) { player.plan } else { [] },
      challenger: sent.challenger,
      answer: sent.answer,
    }
  }
}

fn random_game(computer: Rival) -> Progress {
  Progress { number: 1 + Random.below(deal.last_game_number), computer }
}
