// Which links are called damaged, and what the page does with one.
import test_tabs { BrowserTab, css }
import ./playing {
  challenge, damage_notice, finish_game, losing_moves, open_game, open_link, play, result_link, row,
  winning_moves,
}

with test_tabs

fn damaged_links() -> List<Text> {
  bad_game_or_rival: List<Text> = [
    "/?game=", "/?game=744334.", "/?game=0", "/?game=1000000", "/?game=99999999999999999999",
    "/?game=x&rival=y", "/?game=744334&rival=new", "/?game=744334&rival=",
  ]

  whole = challenge("Ann", winning_moves)
  cut_short: List<Text> = [whole[..whole.size - 1], "/?f=", "/?f"]
  bad_moves = ["112345678", "ddd12345678", "1234567"].map(moves => challenge("Ann", moves))

  // A good game beside a bad code doesn't mend the link.
  bad_game_or_rival + cut_short + bad_moves + ["/?f=e30&game=7"]
}

fn game_and_record(tab: BrowserTab) -> (Text?, Text?) {
  (tab.stored(:tab, "game"), tab.stored(:local, "record"))
}

test "a damaged link says so once, asks nothing, and leaves the game and the record alone" {
  set_time_limit(120s)
  tab = open_game()
  play(tab, "321")
  kept = game_and_record(tab)
  for link in damaged_links() {
    tab.visit(link)
    expect tab.is_visible(damage_notice) and tab.count(css("dialog")) == 0
    expect row(tab, "you") == "245....." and game_and_record(tab) == kept
  }

  tab.reload()
  expect not tab.is_visible(damage_notice)
}

test "a new tab with a damaged link says so, and has a game against the computer" {
  set_time_limit(120s)
  tab = open_link(each(damaged_links()))
  expect tab.is_visible(damage_notice) and tab.is_enabled("Section 1")
  expect tab.is_visible("Against Galileo: 0 won, 0 lost")
}

test "however a link is cut or added to, it deals just what it says, or is called damaged" {
  set_time_limit(120s)
  whole = "/?game=744334&rival=newton"
  var links = List<Text>()
  for size in "/?game".size..=whole.size { links.push(whole[..size]) }
  for stray in [".", "0", "%20"] { links.extend(["/?game=744334{stray}", whole + stray]) }

  link = each(links)
  tab = open_link(link)
  number = tab.texts(css("footer .link"))[0].replace("Challenge a friend to game ", "")
  rival = tab.texts(css(".owner"))[1].lower_ascii()

  // A link that's cut before the word "rival" is complete has left the rival out.
  says_what_was_dealt = link == "/?game={number}&rival={rival}"
    or ("/?game={number}&riva".starts_with(link) and link.starts_with("/?game={number}"))
  expect tab.is_visible(damage_notice) == not says_what_was_dealt
}

type Showing = building | unsent_result | watched_result

test "whatever the tab is showing, a damaged link changes neither its game nor the record" {
  set_time_limit(120s)
  showing = each(Showing.all)
  tab = open_link(challenge("Ann", losing_moves))
  match showing {
    :building => play(tab, "321")
    :unsent_result => finish_game(tab, winning_moves)
    :watched_result => tab.visit(result_link(losing_moves, winning_moves))
  }

  // Game 3 isn't the newest here, so marking it as seen would show.
  tab.store(:local, "record", `{"tallies":{},"recent_games":[3,4]}`)
  kept = game_and_record(tab)
  for link in ["/?game=3.", "/?game=4&rival=new", "/?f=e30"] {
    tab.visit(link)
    if showing != :building { tab.click("Skip to the finish") }
    expect tab.is_visible(damage_notice) and tab.count(css("dialog")) == 0
    expect game_and_record(tab) == kept
  }
}
