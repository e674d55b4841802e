// The foot of the panel, which has your record and the links to this game.
import browser
import storage
import widgets/toasts
import ./friend { Friend }
import ./in_sight
import ./links { Link }
import ./names
import ./session

live typed_name = storage.slot<Text>("name", "")

pub view Footer() {
  tally = session.shown_tally
  rivals = if session.current.rival is :computer(level) { level.title } else { "friends" }

  <footer>
    <span class="record">
      "Against {rivals}: {tally.won} won, {tally.lost} lost"
      if tally.tied > 0 { ", {tally.tied} tied" }
    </span>
    if session.challenger_to_answer is some(challenger) {
      <div id={in_sight.answer_id} class="answer">
        <NameField/>
        <button class="primary" on.click={await send_result(challenger)}>"Send the result"</button>
      </div>
    } else if session.knows_own_result {
      <NameField/>
    }
    <button class="link" on.click={await send_challenge()}>
      "Challenge a friend to game {session.number}"
    </button>
  </footer>
  <toasts.ToastList/>
}

view NameField() {
  <label class="name">
    "Your name"
    <input
      placeholder="optional"
      autocomplete="nickname"
      value={@typed_name.value}
      on.input={@typed_name.set(names.capped(value))}
    />
  </label>
}

fn send_challenge() {
  if session.knows_own_result {
    link = Link { number: session.number, challenger: you_as_friend(links.unnamed_challenger) }
    await copy_link(link.address(), "Whoever opens it races your ramp.")
  } else {
    address = links.deal_address(session.number, session.computer_rival)
    await copy_link(address, "It deals the same course and rolls.")
  }
}

fn send_result(challenger: Friend) {
  session.note_sent()
  link = Link { number: session.number, challenger, answer: you_as_friend(links.unnamed_answerer) }
  await copy_link(link.address(), "It plays this race for anyone.")
}

fn you_as_friend(if_unnamed: Str) -> Friend {
  Friend {
    name: names.tidied(@typed_name.value, if_unnamed),
    plan: session.current.your_plan() else panic("a ramp that has raced is full"),
    had_seen_rolls: session.progress.had_seen_rolls,
  }
}

fn copy_link(address: Text, purpose: Text) {
  link = "{window.origin}{address}"
  if await Clipboard.write(link) {
    toasts.show("Link copied. {purpose}", kind: :success)
  } else {
    toasts.show("Send them this link: {link}", duration: 0s)
  }
}
