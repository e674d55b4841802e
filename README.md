# Roll a Faster Ramp

A dice game on a canvas. You and a rival, who's the computer or a friend, each build a ramp of eight sections from the same rolls. Then two balls race down them, and a graph shows where the time was won. Steep drops early can beat a shorter track.

It's written in Stet, whose pages are experimental. It has only been tried in Chromium.

    stet run --watch     # serves it on port 8080, with Node 22.15 or later
    stet test            # runs the tests, which need Chromium
    stet test --scripts  # also runs the scripts in test/, which need Python 3.10
    stet prove           # proves the claims
    stet release         # writes site/dist, to be served at the top of a site

## How to play

Click an empty section, or press 1 to 8, to put the roll there. Pointing at one, or tabbing to it, previews it. D discards the roll, which you may do twice, and N starts a new game.

- A section is 5 m across, and drops as many meters as its number.
- A **rough** section takes half of the ball's energy.
- A **slow** zone pays a ball that stays within its speed limit. The ball leaps ahead by the bonus, so the first over the line is always the winner.
- The rivals Galileo, Bernoulli and Newton try each move against 1, 6 and 120 made-up futures. You see their move after you've made yours.

After the race you can scrub through it, see the fastest ramp that the rolls allowed, or retry them. The result lists all ten rolls with each player's section or discard, and marks any that were never dealt.

### The tie-break

A ball that's faster, even by a millisecond, wins. When the times are equal, the player who filled their ramp on the earlier roll wins "on the tie-break", and the result names both rolls.

- A ramp is filled on roll 8, 9 or 10, when its last number is placed. Spare discards that are spent afterward don't matter.
- It's still a dead heat if both ramps were filled on the same roll, or if they're identical, whenever they were filled.
- It applies against the computer, against a friend and in a watched result, however old the link is, so an old result may name a winner where its sender saw a dead heat. It doesn't matter who sent the challenge.
- The record counts it as a win or a loss. A tie that's already in a record stays there, even if the tie-break now settles that race.

## Playing a friend

Two people play by links, with no server.

1. **Send.** Once your race's result has been shown, "Challenge a friend" copies a link with the game, your moves and your name. Until then, its link only deals the same game against the computer.
2. **Play.** Your friend gets the same course and rolls, with you as the second player. They see each of your moves after they've played that roll, and no forecasts. Your time isn't shown before the race. "Retry these rolls" keeps you as their rival, and new rolls go back to the computer rival that they last chose.
3. **Answer.** After that race, "Send the result" copies a link that plays it for anyone, with both players by name and no moves to make. It's the bright button there, next to the name's field. For a watcher, and against the computer, the bright one is "Play new rolls".

- A name is optional, remembered, trimmed, at most 16 characters, and shown as plain text. Without one, a sender is "Challenger" and whoever answers is "Friend". A character is what a person sees as one, such as a flag. The invisible codes that override the direction of text are dropped, since they could reverse a time.
- A player has no name if it's nothing, or "You" in any mix of capitals, once spaces, control codes and Unicode's default-ignorable characters are set aside. That goes for typed names, old links and saved games, and for a longer name that's cut down to one of those. Lookalikes aren't caught, such as "You" with a Cyrillic "о".
- From the start of a counted race against a friend until "Send the result" is pressed, any button, key or link that would replace it first asks "Leave without sending the result?", after a reload too. If the race starts while "Leave this game unfinished?" is open, this question follows that one. Uncounted races, watched results, races against the computer and closing the tab don't ask.
- A reload plays the race again, but a result that you've already seen can be sent at once.
- All friends share one tally, "Against friends". Watching a result changes no tally, but counts as having seen its rolls from the moment that it opens. A watcher has nothing to retry, and "Challenge a friend" only deals the game.
- If a player's record had the game before their race, both kinds of link say so from the start: "Ann had seen these rolls". A race that was saved before friends could play is taken to be a first try.
- A reload keeps a friend's game or a result. Both links ask before replacing an unfinished game or an unsent result, even one with the same number, but the very challenge that the tab is playing carries on.
- A challenge or a result that's cut short, or whose moves break the rules or leave a ramp unfinished, gets "This link is damaged". So does a link such as `/?game=744334&rival=newton`, if its game isn't a number from 1 to 999999, or its rival isn't `galileo`, `bernoulli` or `newton`. The rival may be left out. A damaged link changes neither the tab's game nor the record, even if the tab's race then plays again.

### The link's form

Both kinds are `/?f=CODE`, where CODE is UTF-8 JSON in URL-safe base64, without padding. A challenge has a `challenger`, and a result has an `answer` too:

    {"game":3,
     "challenger":{"name":"Ann","moves":"1326784DD5","seen":false},
     "answer":{"name":"Bob","moves":"32145678DD","seen":false}}

A move is a section's number, or D for a discard. The page always writes ten, ending with any spare discards, so that a link's length says nothing about them. It also reads moves that leave the spare discards out. `seen` says that the player had seen the rolls.

**A link doesn't resist a determined cheat.** Base64 only keeps the moves from being read at a glance. Anyone can decode them, or write a link with another name or other legal moves.

## Limits

- Leaving a game isn't a loss. So a player can leave one that looks lost, or see its rolls, open its link again and have that try count.
- The record remembers the 200 games that you raced or watched most recently. Racing or watching one again makes it the newest, and so does playing its race back by "Watch again" or a reload. An older one counts again, and its rolls aren't said to have been seen.
- A link that's cut to another good one can't be told from it. `/?game=744334&rival=newton`, cut to `/?game=7443`, deals game 7443 without a word.
- Each section is timed to the millisecond, so that the graph's figures add up to the lead. Of 20,000 races between Galileo and Bernoulli, that gave 27 to the ball that was really a little slower, and gave equal times to different ramps in 103.

## Where the brief is silent

- A player who fills their ramp first still gets the remaining rolls, and their spare discards take them.
- The ramps end at the same finish line, but may end at different depths. The picture scales its heights to fit, and plays the race at three quarters speed.
- Where the ramps meet, both rails and both balls stay plain to see, and a bonus's label readable. For that, a rail gives way by up to 4 pixels, and the higher ball rides over the other. Every section shows its number, on a phone too.
- On a phone, the page scrolls when the result appears, to show the verdict, both balls and any "Send the result", which is just below the verdict there. A phone on its side may only have room for the verdict. The next game starts with its sections in sight. The help's text scrolls behind "Got it".
- A ball moves as a point under gravity, and loses nothing at a corner. Its energy is a height in whole millimeters, and halving rounds it down. Each section is timed to the millisecond, and equal totals go to the tie-break.
- A race that's won on time is explained by the section where the winner gained the most, and by what was worth the most there: the bonus, the speed on arrival or the drop.
- If the browser restarts its graphics, the picture and the graph come back by themselves, as they were.
- A double click or a held key plays just one roll.
- Each tab keeps its game through a reload. From its first move until its race, the page asks before a new game or a link replaces it. Closing the tab doesn't ask.
- Your record counts only the first race with a game's rolls, whoever it's against. A game that's left before its race isn't counted, but a race counts as soon as it starts. Its tab shows the new record once you've seen the result.

## The rules that it keeps

These are **proved** for every course, every sequence of rolls and every way of playing. The proofs cover the game's rules and calculations, and one rule of the page. The rest of the page is only tested: turning clicks and keys into moves and previews, storing and loading saves, getting a game into a link and back onto the screen, choosing when to update the record, and drawing or wording the answers.

A time here is the one on the clock, which adds up sections that are each rounded to the millisecond. Unrounded, the loser of a very close race may be a few milliseconds faster.

| Rule | Claims in site/src |
|-|-|
| Both players receive exactly the same rolls. After each turn, each one's placed and discarded numbers are just those that have been rolled. | game.stet |
| A placed number never moves. A roll goes into the section that you chose, and a move that's refused changes nothing. | game.stet, ramp.stet |
| Until the race, any empty section may be chosen, and both discards may be spent. Nobody discards more than two rolls, is left without a move, or runs out of rolls. | game.stet, ramp.stet |
| Each ball runs down its own player's ramp, on the same course. | game.stet, race.stet |
| Identical ramps always tie, whenever they were filled. The lower time wins, even by a millisecond, and neither lane is favored. | game.stet, race.stet |
| If different ramps have equal times, the one that was filled on the earlier roll wins, and they tie if that's the same roll. A ramp is filled when its eighth number is placed. | race.stet, game.stet, ramp.stet |
| Between two friends, the winner depends on their moves, and not on who sent the challenge. | game.stet |
| The computer doesn't see the real rolls: its move is the same whatever the rolls to come are, and whatever you've played. | game.stet |
| The computer has a forecast for every legal move, and plays one that no other forecast beats. How a forecast is worked out is only tested. | game.stet, rival.stet |
| Given the same course and rolls, a friend's finished ramp is exactly the one that they built, and their ball runs just as it did for them. Any full ramp can be sent. | game.stet |
| A friend's ramp holds their moves for just the rolls that you've played, and their turns have no forecasts. | game.stet |
| Replaying a result finishes both ramps, and gives the very race that its sender saw, with the same winner. | game.stet, saved.stet |
| A link gives back the game's number and the moves that were put into it. However it's edited, a link that's accepted has only legal moves, which fill each section once and discard twice. | links.stet, friend.stet, game.stet |
| A ball starts from rest, gains just its drop's energy, loses half in a rough section and none elsewhere, and never stops. It's paid a slow zone's bonus if it stays within the limit, and never otherwise. A section takes its length over the mean of the ball's speeds at its ends, and the ball's time is its sections' times less its bonuses. | physics.stet |
| A bonus that's called yours is paid, and one that's out of reach isn't, however the ramp is finished. Any other could still be won or missed, depending on the numbers in the empty sections. A previewed roll counts as placed. | outlook.stet |
| The sections' gains add up to the lead, at the end of every section. In a race that's won on time, the section that's picked as deciding is one where the winner gained the most. Naming the cause is only tested. | race.stet, lead.stet |
| A race is explained with "Identical ramps always tie" just when the ramps are identical. | words.stet |
| The ramp in hindsight is made from the ten rolls, and no ramp that's made from them is faster. | hindsight.stet |
| The record adds a result once, to the right column against the right rival, unless it remembers that game. Friends count as one rival, and marking a game as seen changes no tally. A game that's raced or marked becomes the newest of up to 200, and the others keep their order. Only the oldest is forgotten, and only to make room for a new one. | record.stet |
| Replaying a save gives its course, rolls and rival, and your moves in order. If it has a move that isn't allowed, it stops just before that one. | saved.stet |
| A button, key or link only starts another game once it has passed the check that asks before leaving. When that check asks, and that nothing else replaces the tab's game, are only tested. | app.stet |
| Dealing a game never crashes. Playing a turn, working out a race, replaying any saved moves and finding the ramp in hindsight never crash or hang. Running out of memory or stack isn't covered. | deal.stet, game.stet, race.stet, saved.stet, hindsight.stet |

These are **only tested**:

- Each section's time agrees with the laws of motion on generated courses and ramps, and a straight slope's with the textbook.
- The die is fair, each bonus is won by a ramp of ones and missed by a ramp of sixes, and a game's number deals what it always has.
- A forecast is the average over the rival's futures, which are fair and the same for every move. Each is timed by a ramp that its rolls could finish, though not always the fastest. The rival makes sensible moves.
- More futures build faster ramps on average, though not in every game. Over games 1 to 2000, each rival has to beat the one below by three standard errors (test/rivals.sh). Bernoulli gains 49.9 ± 5.6 ms on Galileo, and Newton 26.5 ± 4.1 ms on Bernoulli.
- Over long histories, a race counts just when its game isn't among the 200 that were seen most recently.
- A challenge or a result that's cut short anywhere in its code is refused, and so is a link with a bad game or rival. Names are tidied, none is blank or "You", and they and "had seen these rolls" arrive through both kinds of link. Reading a link doesn't panic.
- On generated ramps, the rails meet at no joint, and a bonus's label covers no rail or other label. The balls never overlap.
- A ball is drawn crossing the line at exactly its time, and the graph's curve ends at the lead.
- All that the page shows and does: the dice, the figures, the pixels of both canvases, the keys, the links, saving, the fit on a phone and what's in sight there, and that its views and handlers don't panic. A double click that moves, a page that Back revives and a restart of the graphics are tested by test/chromium.py.

A test plays a game with the sound on, but nothing checks how it sounds.

## The code

| | In site/src |
|-|-|
| Rules and calculations, with no vars or views | ramp, physics, race, deal, rival, friend, opponent, game, links, names, outlook, motion, lead, hindsight, record, words |
| State | session, playback, saved, keys, bells |
| Views | app, top_bar, slots, stage, graph, turn_panel, race_panel, roll_list, footer, help, die |
| Painting | scene, scenery, rails, balls, bonus_labels, painter, columns, colors |

The page uses Stet's look, icons, dialog, toasts, tooltips and shortcuts. It leaves two parts that might have fitted. The rows of dice aren't an extra/data_table, since they're controls that must line up with the canvases, and have nothing to sort or filter. Nor is the result's strip of ten rolls, whose order is fixed, and which is narrower than that table's columns can be. The help doesn't use the shortcuts' sheet, which would list the eight digits one by one.
