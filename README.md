# Roll a Faster Ramp

A dice game on a canvas. You and a rival each build a ramp of eight sections from the same rolls. Then two balls race down them, and a graph shows where the time was won. Steep drops early can beat a shorter track.

It's written in Stet, whose pages are experimental. It has only been tried in Chromium.

    stet run --watch    # serves it on port 8080, with Node 22.15 or later
    stet test           # runs the tests, which need Chromium
    stet prove          # proves the claims
    stet release        # writes site/dist, to be served at the top of a site

## How to play

Click an empty section, or press 1 to 8, to put the roll there. Pointing at one previews it. D discards the roll, which you may do twice, and N starts a new game.

- A section is 5 m across, and drops as many meters as its number.
- A **rough** section takes half of the ball's energy.
- A **slow** zone pays a ball that stays within its speed limit. The ball leaps ahead by the bonus, so the first over the line is always the winner.
- The rivals Galileo, Bernoulli and Newton try each move against 1, 6 and 120 made-up futures. You see their move after you've made yours.

After the race you can scrub through it, see the fastest ramp that the rolls allowed, retry them, or copy a link that deals the same game to a friend.

## Where the brief is silent

- The second player is always the computer.
- A player who fills their ramp first still gets the remaining rolls, and their spare discards take them.
- The ramps end at the same finish line, but may end at different depths. The picture scales its heights to fit, and plays the race at three quarters speed.
- A ball moves as a point under gravity, and loses nothing at a corner. Each section is timed to the millisecond, and equal totals tie.
- Each tab keeps its game through a reload. Your record counts only the first race with a game's rolls, and remembers 200 games for that. A game that's left before its race isn't counted.

## The rules that it keeps

These are **proved** for every course, every sequence of rolls and every way of playing. The proofs are about calls that return, so that a turn or a race never panics is only tested.

| Rule | Claims in site/src |
|-|-|
| Both players receive exactly the same rolls. After each turn, each one's placed and discarded numbers are just those that have been rolled. | game.stet |
| A placed number never moves. A roll goes into the section that you chose, and a move that's refused changes nothing. | game.stet, ramp.stet |
| Nobody discards more than two rolls, is left without a move, or runs out of rolls. | game.stet, ramp.stet |
| Identical ramps always tie. The lower time wins, and neither lane is favored. | game.stet, race.stet |
| The rival doesn't see the real rolls: its move is the same whatever the rolls to come are, and whatever you've played. | game.stet |
| The rival has a forecast for every legal move, and the choice among forecasts is the fastest. Working them out from the futures is only tested. | rival.stet |
| A ball leaves each section still moving, with no more energy than its drop could add. It's paid a slow zone's bonus if it's under the limit, and never if it's over, to the millimeter a second. | physics.stet |

These are **only tested**:

- The times agree with the textbook's for a straight slope, and with a separate calculation for a few other ramps.
- The die is fair, and each bonus can be either won or missed.
- The rival makes sensible moves, and does better with more futures.
- The ramp that's shown in hindsight is the fastest.
- A ball is drawn crossing the line at exactly its time.
- All that the page shows and does: the dice, the figures, the pixels of both canvases, the keys, the links, saving, and the fit on a phone.

A test plays a game with the sound on, but nothing checks how it sounds.

## The code

| | In site/src |
|-|-|
| Rules and calculations, with no vars or views | ramp, physics, race, deal, rival, game, outlook, motion, lead, hindsight, record, words |
| State | session, playback, saved, keys, bells |
| Views | app, top_bar, slots, stage, graph, turn_panel, race_panel, footer, help, die |
| Painting | scene, scenery, rails, balls, painter, columns, colors |

The page uses Stet's look, icons, dialog, toasts, tooltips and shortcuts. It leaves two parts that might have fitted. The rows of dice aren't an extra/data_table, since they're controls that must line up with the canvases, and have nothing to sort or filter. The help doesn't use the shortcuts' sheet, which would list the eight digits one by one.
