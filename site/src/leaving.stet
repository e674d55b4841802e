// What the page asks before it replaces the tab's game.
import widgets/dialog
import ./session

live is_unfinished = not session.current.turns.is_empty() and not session.current.is_built()

// A race against a friend that counted can't be had again, since you now know its rolls.
live would_lose_result = session.has_raced
  and session.progress.challenger is not none
  and not session.progress.had_seen_rolls
  and not session.progress.is_sent

// This asks only if there's something to lose. `detail` says what would take its place.
pub fn may_leave(detail: Text = "") -> Bool {
  if @is_unfinished {
    if not await ask("Leave this game unfinished?", detail, "Keep playing") { return false }
  }

  // The rival may have finished, and the race started, while that question was open.
  not @would_lose_result or await ask("Leave without sending the result?", detail, "Stay")
}

fn ask(question: Text, detail: Text, decline: Text) -> Bool {
  await dialog.confirm(question, detail: detail, accept: "Leave it", decline: decline)
}
