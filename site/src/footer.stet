// The foot of the panel, which has your record and a link to this game.
import browser
import widgets/toasts
import ./session

pub view Footer() {
  tally = session.shown_tally
  rivals = if session.current.rival is :computer(level) { level.title } else { "friends" }

  <footer>
    <span class="record">
      "Against {rivals}: {tally.won} won, {tally.lost} lost"
      if tally.tied > 0 { ", {tally.tied} tied" }
    </span>
    <button class="link" on.click={await copy_link()}>
      "Challenge a friend to game {session.number}"
    </button>
  </footer>
  <toasts.ToastList/>
}

fn copy_link() {
  link = "{window.origin}/?game={session.number}&rival={session.computer_rival.name}"
  if await Clipboard.write(link) {
    toasts.show("Link copied. It deals the same course and rolls.", kind: :success)
  } else {
    toasts.show("Send them this link: {link}", duration: 0s)
  }
}
