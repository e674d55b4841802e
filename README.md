# Roll a Faster Ramp

This is a dice game about what makes a ramp fast. You and a rival, who is the computer or a friend, each build a ramp of eight sections from the same rolls. Then two balls race down them, and a graph shows where the time was won. Steep drops early can beat a shorter track.

## Try a game

You need Stet, and Node 22.15 or later. Stet's pages are experimental, and this one has only been tried in Chromium.

    stet run --watch

Open <http://127.0.0.1:8080/?game=3&rival=bernoulli>, and press these keys:

    1 3 2 6 7 8 4 D D 5

The balls race, and the page says "You win by 0.228 s".

## How to play

Click an empty section, or press 1 to 8, to put the roll there for good. Pointing at a section, or tabbing to it, previews the move. D discards the roll, which you may do twice, and N starts a new game. A double click or a held key plays just one roll.

- A section is 5 m across, and drops as many meters as its number.
- A **rough** section takes half of the ball's energy.
- A **slow** zone pays a bonus to a ball that stays within its speed limit. The ball leaps ahead by that much, so the first over the line is always the winner.
- Galileo, Bernoulli and Newton try each move against 1, 6 and 120 made-up futures. You see their move after you've made yours.
- If you fill your ramp first, your spare discards take the remaining rolls. The same goes for your rival.

After the race you can scrub through it, see the fastest ramp that the rolls allowed, or retry them. The result lists all ten rolls with each player's move, and marks any that were never dealt. A win on time is explained by the section where the winner gained the most, and by what was worth the most there: the bonus, the speed on arrival or the drop.

### Who wins

The faster ball wins, even by a millisecond. If the times are equal, whoever placed their last number on the earlier roll wins "on the tie-break", and the result names both rolls. Spare discards don't matter, and nor does who sent a challenge. It's a dead heat if both ramps were filled on the same roll, or if they're identical. The tie-break applies to every race, so an old link may name a winner where its sender saw a dead heat.

A ball moves as a point under gravity, and loses nothing at a corner. Its energy is a height in whole millimeters, which halving rounds down. The ramps share a finish line, but may end at different depths.

Each section is timed to the millisecond, so that the graph's figures add up to the lead. Of 20,000 races between Galileo and Bernoulli, that gave 27 to a ball that was really a little slower, and gave equal times to different ramps in 103.

## Playing a friend

Two people play by links, with no server.

1. **Send a challenge.** Once your own result has been shown, "Challenge a friend" copies a link with the game, your moves and your name. Until then, its link only deals the same game against the computer.
2. **Your friend plays.** They get the same course and rolls, and see each of your moves after they've played that roll. They see no forecasts, and your time isn't shown before the race. "Retry these rolls" keeps you as their rival, and new rolls go back to the computer rival that they last chose.
3. **They answer.** "Send the result" copies a link that plays the race for anyone, with both players by name. It's the bright button there, next to the name's field. After any other race, the bright one is "Play new rolls".

Whoever watches a result has no moves to make and nothing to retry, and their "Challenge a friend" only deals the game.

### Names

A name is optional, remembered, trimmed and shown as plain text. It has at most 16 characters, where a character is what a person sees as one, such as a flag. Codes that override the direction of text are dropped, since they could reverse a time.

Without a name, a sender is "Challenger" and whoever answers is "Friend". A name counts as none if it's empty, or "You" in any capitals, once spaces, control codes and Unicode's default-ignorable characters are set aside. That goes for typed names, old links, saved games and names that are cut to fit. Lookalikes aren't caught, such as "You" with a Cyrillic "о".

### Links

A link such as `/?game=744334&rival=newton` deals a game. The game is a number from 1 to 999999. The rival is `galileo`, `bernoulli` or `newton`, and may be left out.

A challenge or a result is `/?f=CODE`, where CODE is UTF-8 JSON in URL-safe base64, without padding. Only a result has an `answer`:

    {"game":3,
     "challenger":{"name":"Ann","moves":"1326784DD5","seen":false},
     "answer":{"name":"Bob","moves":"32145678DD","seen":false}}

A move is a section's number, or D for a discard. The page always writes ten, so that a link's length gives nothing away, but it also reads moves without their spare discards. `seen` says that the player had seen the rolls. A link doesn't resist a determined cheat, since anyone can decode one or write their own.

The page says "This link is damaged" if the game or the rival isn't a real one, if the code is cut short, or if its moves break the rules or leave a ramp unfinished. Such a link changes neither the tab's game nor the record, even if the tab's race then plays again. A link that's cut to another good one, such as `/?game=7443`, opens without a word.

## Your record

The record has a tally for each computer rival, and one for all friends.

- Only your first race with a game's rolls counts, whoever it's against. It counts as soon as it starts, but its tab shows the new tally only once you've seen the result.
- A tie-break counts as a win or a loss, but a tie that was recorded before there was a tie-break stays a tie.
- Watching a result changes no tally, but you've seen its rolls from the moment that it opens.
- A game that's left before its race isn't counted. So a player can leave one that looks lost, open it again and have that try count.
- The record remembers the 200 games that you raced or watched most recently. Racing or watching one again makes it the newest, even by "Watch again" or a reload. An older game counts as unseen.
- If a player's record had the game before their race, their challenge or result says so from the start: "Ann had seen these rolls". A race that was saved before friends could play is taken to be a first try.

## Leaving a game

Each tab keeps its game through a reload, whether it's against the computer, against a friend or only watched. A reload plays a race again, but a result that you've already seen can be sent at once.

Before a button, key or link replaces the game, the page may ask one of two questions, after a reload too:

- It asks "Leave this game unfinished?" from the first move until the race.
- It asks "Leave without sending the result?" from the start of a counted race against a friend until "Send the result" is pressed. No other race asks. If the race starts while the first question is open, this one follows it.

A link asks even if its game has the same number, but the very game that the tab is playing just carries on. Closing the tab never asks.

## The picture

- The picture scales its heights to fit, and plays the race at three quarters speed.
- Where the ramps meet, a rail gives way by up to 4 pixels and the higher ball rides over the other, so that both show. A bonus's label stays readable, and every section shows its number, on a phone too.
- On a phone, the page scrolls to show the verdict, both balls and any "Send the result", which is just below the verdict there. A phone on its side may only have room for the verdict. The next game starts with its sections in sight, and the help's text scrolls behind "Got it".
- If the browser restarts its graphics, the picture and the graph come back by themselves, as they were.

## What is proved

These hold for every course, every sequence of rolls and every way of playing. A time here is the one on the clock, with each section rounded to the millisecond.

| Rule | Claims in site/src |
|-|-|
| Both players receive exactly the same rolls, and each has placed or discarded just those that have been rolled. | game.stet |
| A roll goes into the section that you chose, and never moves. A move that's refused changes nothing. | game.stet, ramp.stet |
| Until the race, any empty section may be chosen, and both discards may be spent. Nobody discards more than two rolls, is left without a move, or runs out of rolls. | game.stet, ramp.stet |
| Each ball runs down its own player's ramp, on the same course. | game.stet, race.stet |
| The winner is the one that "Who wins" describes. Identical ramps always tie, and neither lane is favored, nor the friend who sent the challenge. | race.stet, game.stet, ramp.stet |
| The computer's move is the same whatever the rolls to come are, and whatever you've played. It has a forecast for every legal move, and plays one that no other forecast beats. | game.stet, rival.stet |
| Any full ramp can be sent. Given the same course and rolls, a friend's ramp is exactly the one that they built, and their ball runs as it did for them. It holds their moves for just the rolls that you've played, with no forecasts. | game.stet |
| Replaying a result finishes both ramps, and gives the very race that its sender saw. | game.stet, progress.stet |
| A link's code gives back the game's number and the moves that were put into it. However it's edited, a code that's accepted has only legal moves, which fill each section once and discard twice. | links.stet, friend.stet, game.stet |
| A ball starts from rest, gains just its drop's energy, loses half in a rough section and none elsewhere, and never stops. It's paid a slow zone's bonus just when it stays within the limit. A section takes its length over the mean of the speeds at its ends, and the ball's time is its sections' times less its bonuses. | physics.stet |
| A bonus that's called yours is paid, and one that's out of reach isn't, however the ramp is finished. Any other could still be won or missed. A previewed roll counts as placed. | outlook.stet |
| The gains add up to the lead at the end of every section. In a win on time, the deciding section is one where the winner gained the most. | race.stet, lead.stet |
| A race is explained with "Identical ramps always tie" just when the ramps are identical. | words.stet |
| The ramp in hindsight is made from the ten rolls, and no ramp that's made from them is faster. | hindsight.stet |
| The record adds a result once, to the right column of the right tally, unless it remembers that game. Marking a game as seen changes no tally. A game that's raced or marked becomes the newest of up to 200, and the others keep their order. Only the oldest is forgotten, and only to make room. Those last rules assume that nobody has edited the record past 200 games. | record.stet |
| Replaying a save gives its course, rolls and rival, and your moves in order, as far as the first that isn't allowed. | progress.stet |
| A button, key or link only starts another game once it has passed the check that asks before leaving. | app.stet |
| Dealing a game never crashes. Playing a turn, working out a race, replaying any saved moves and finding the ramp in hindsight never crash or hang, unless memory or stack runs out. | deal.stet, game.stet, race.stet, progress.stet, hindsight.stet |

## What is only tested

The proofs stop at the rules and calculations, and that one rule of the page. These jobs are only tested: turning clicks and keys into moves, storing and loading saves, reading an address, tidying names, choosing when to update the record or to ask before leaving, and all that the page draws or says, such as the cause of a win. It's also only tested that nothing else replaces the tab's game, and that the page doesn't panic. The tests also check these:

- Each section's time agrees with the laws of motion, and a straight slope's with the textbook.
- The die is fair, each bonus is won by a ramp of ones and missed by a ramp of sixes, and a game's number deals what it always has.
- A forecast is the average over the rival's futures, which are fair and the same for every move. Each is timed by a ramp that its rolls could finish, though not always the fastest.
- More futures build faster ramps on average. Over games 1 to 2000, test/rivals.sh has each rival beat the one below by three standard errors. Bernoulli gains 49.9 ± 5.6 ms on Galileo, and Newton 26.5 ± 4.1 ms on Bernoulli.
- Over long histories, a race counts just when its game isn't among the 200 most recently seen.
- A code that's cut short anywhere is refused, and names and "had seen these rolls" arrive through a challenge or a result.
- The rails meet at no joint, a bonus's label covers no rail or label, and the balls never overlap.
- A ball is drawn crossing the line at exactly its time, and the graph's curve ends at the lead.

test/chromium.py tests a double click that moves, a page that Back revives, a clipboard that refuses and a restart of the graphics. Nothing checks how the sound sounds.

## Working on it

    stet test            # runs the tests, which need Chromium
    stet test --scripts  # also runs the scripts in test/, which need Python 3.10
    stet prove           # proves the claims
    stet release         # writes site/dist, to be served at the top of a site

| Part | Its .stet files in site/src |
|-|-|
| Rules and calculations, with no vars or views | ramp, physics, race, deal, rival, friend, opponent, game, progress, links, names, outlook, motion, lead, hindsight, record, player, words |
| State, and what changes it | session, opening, leaving, saved, playback, in_sight, keys, bells |
| Views | app, top_bar, slots, stage, graph, turn_panel, race_panel, roll_list, footer, help, die |
| Painting | scene, scenery, rails, balls, bonus_labels, painter, columns, colors |

A module's tests are in the .tests file of the same name. Rules that span several modules have their own, which are counting.tests, damaged_links.tests, tie_break.tests and watching.tests. The page's tests share the helpers in playing.tests.

The page uses Stet's look, icons, dialog, toasts, tooltips and shortcuts. It leaves extra/data_table, since the rows of dice are controls that must line up with the canvases, and the result's ten rolls have a fixed order and are too narrow for its columns. It also leaves the shortcuts' sheet, which would list the eight digits one by one.
