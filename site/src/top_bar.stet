import icons { Icon }
import router
import widgets/dialog
import widgets/toasts
import widgets/tooltips
import ./bells
import ./help { Help }
import ./progress { Progress }
import ./rival { Rival }
import ./saved
import ./session

pub view TopBar() {
  var shows_help = false

  <header class="top">
    <img src="/icon.svg" alt="" width="32" height="32"/>
    <h1>"Roll a Faster Ramp"</h1>
    <button class="ghost" aria-label="How to play" on.click={@shows_help = true}>
      <Icon name={icons.book_open}/><span class="wide-only">"How to play"</span>
    </button>
    <button
      class="ghost icon"
      aria-label="Sound"
      aria-pressed={bells.is_on}
      on.click={bells.toggle()}
    >
      <Icon name={if bells.is_on { icons.volume_2 } else { icons.volume_x }}/>
    </button>
    <div class="segmented" role="group" aria-label="Your rival">
      for opponent in Rival.all {
        is_playing = session.current.rival == :computer(opponent)
        <button
          aria-pressed={is_playing}
          data-tip="Tries each move against {opponent.futures.with_noun("future", "futures")}"
          on.click={if not is_playing { ask_for_new_game(opponent) }}
        >
          "{opponent.title} "<small>{opponent.level}</small>
        </button>
      }
    </div>
    <button on.click={ask_for_new_game(session.computer_rival)}>"New game"</button>
  </header>
  if @shows_help { <Help on.close={@shows_help = false}/> }
  <dialog.ConfirmDialog/>
  <tooltips.Tooltips/>
}

pub action ask_for_new_game(opponent: Rival) {
  skip if running

  if await may_leave() { session.start_new(opponent) }
}

pub action ask_to_retry() {
  skip if running

  if await may_leave() { session.retry() }
}

task follow_link {
  if saved.has_damaged_link() {
    toasts.show("This link is damaged", kind: :error, duration: 0s)
    router.replace("/")
    return
  }

  if saved.linked_game() is some(linked) and not session.is_showing(linked) { await offer(linked) }

  // This comes last, since the tab's race isn't seen again if a link replaces it.
  session.note_seen()
}

fn offer(linked: Progress) {
  second = linked.rival().title()
  detail = if linked.answer is some(player) {
    "The link is to the result of game {linked.number}, between {second} and {player.name}."
  } else {
    "The link is to game {linked.number}, against {second}."
  }

  if await may_leave(detail: detail) {
    session.start(linked)
  } else {
    // Otherwise a reload would ask again.
    router.replace("/")
  }
}

fn may_leave(detail: Text = "") -> Bool {
  if session.is_unfinished {
    if not await ask("Leave this game unfinished?", detail, "Keep playing") { return false }
  }

  // The rival may have finished, and the race started, while that question was open.
  not session.would_lose_result or await ask("Leave without sending the result?", detail, "Stay")
}

fn ask(question: Text, detail: Text, decline: Text) -> Bool {
  await dialog.confirm(question, detail: detail, accept: "Leave it", decline: decline)
}
