# Reviews

## 2027-01-08, of commit 5c29091

One small bug, in the record. None was found in the race, the tie-break or the links.

Moves are written as in README.md. Game 3 rolls 5, 4, 2, 4, 3, 3, 2, 5, 6, 2.

### What was tried

All of it was on the built page, in Chromium.

- Sixty races between friends on different courses, half of them with equal times, against a separate model. The clocks, winner, record and graph's figures agreed, and so did a watcher's verdict with either player as the sender. In eight of them, hindsight matched a search of every ramp.
- The ticket's cases 1 to 5, held keys, double clicks, scrubbing, and sending or reloading twice.
- Two tabs at once, Back to a page whose record had changed meanwhile, a link that arrives while the rival is finishing, a reload under its question, and a corrupt record, rival or name in storage.
- Links that are cut, padded, deeply nested, out of range or illegal, and a browser that refuses the clipboard.
- Wide, blank, equal, right-to-left and HTML-like names, and windows from 360 to 1920 pixels wide.

Not tried: any other browser, and the sound.

### Bugs

**1. A game that you've just watched or raced again can be forgotten one game later, and then counts as a first try.** It needs a record that has reached 200 games, so it's rare.

- **Input.** In a fresh browser, race game 3 against Bernoulli with `32145678`. Watch a result for each of games 1000 to 1198. Watch a result of game 3, which lists all its rolls. Race game 7 against Galileo. Now open a challenge to game 3 from Ann, who played `12345678DD`, answer with `1326784DD5`, and send the result.
- **Right answer.** The race isn't counted, and the link says that you had seen these rolls, since you watched them only two games ago. README.md says that watching a result "counts as having seen its rolls from the moment that it opens", and that a game doesn't count if it's "among the last 200 that it saw".
- **What it did.** The record shows "Against friends: 1 won, 0 lost", and the link has `"seen":false` for the answer.
- It's the same if you race game 3 again in place of watching it. After game 7, a third race against Bernoulli takes that record from "0 won, 1 lost" to "1 won, 1 lost".

### For the owner to decide

1. **Should the page ask before it drops a result that hasn't been sent?** Answer Ann's challenge with `1326784DD5`, and win. Then press N or "Retry these rolls", or open another link in that tab. The race is gone unasked, and Back doesn't restore it after a link. Playing the same moves again gives a result that tells Ann that you "had seen these rolls", so an honest first try can no longer be sent. README.md only promises to ask until the race starts.
2. **Should the tie-break settle identical ramps?** This is README.md's open question. Against Ann's `12345678DD` in game 3, `12D45678D3` fills the same ramp two rolls later, and gets "A dead heat". That follows SPEC.md, but not the ticket's "when the two times are equal".
3. **Is timing each section to the millisecond still fine enough?** It was settled before the ticket asked that a ball that's "faster, even by a millisecond" wins. That holds of the clocks, but rounding can hide a few milliseconds. In game 3, `3248DD5617` beats `16475D823D` "by 0.001 s", though unrounded it's 4 ms slower. Ramps that are nearly 5 ms apart there can have equal times, and so go to the tie-break.

Leaving a game was tried too. After nine rolls of a challenge, a player can leave, open it again and win, and that counts and isn't marked as seen. The owner has already accepted this limit.

## 2027-01-08, a second review, of commit 3bc370e

One more small bug, in the picture. No wrong time, winner or tally was found. The code hasn't changed since the review above, so its bug and its questions stand, and the numbers here go on from those.

### What was tried

All of it was on the built page, in Chromium, where the first review hadn't looked. Phones were emulated.

- Thirty games against the three computer rivals, each with random moves, some reloads and then a retry, against a separate model. Each turn's estimated time, speeds and chances of a bonus agreed, and so did the margin, its explanation and the record. The rival built the same ramp on the retry, whatever the player did.
- Taps and double taps, Enter and Space held on a button, Caps Lock, the number pad, AZERTY's digits, and keys with Ctrl, Alt or Meta.
- A name that's typed through an input method, edited in the middle, or sent with control codes in it.
- The sound: the pitch and order of each knock and bell, and turning it off during a race. Nobody listened to it.
- Storage that's blocked or full, plain HTTP, and links that have more added to their address.
- A phone on its side, a width of 320, short windows, large text, forced colors, a processor that's six times slower, and a restart of the browser's graphics.

Not tried: any other browser, a real phone, and a screen reader.

### Bugs

**2. The picture and the graph stay blank after the browser restarts its graphics.** It's rare, and nothing is lost.

- **Input.** With Chromium drawing canvases on the GPU, answer Ann's `12345678DD` in game 3 with `1326784DD5`, and skip to the finish. Then restart its graphics, as a driver's reset would, by the DevTools command `Browser.crashGpuProcess`. Without a GPU, start Chromium with `--enable-gpu --use-angle=swiftshader --enable-unsafe-swiftshader --ignore-gpu-blocklist --enable-gpu-rasterization`.
- **Right answer.** The ramps and the graph are drawn again, since the browser gives both canvases back, and says so by `contextrestored`.
- **What it did.** Both stayed empty, with no message, until "Watch again" was pressed. In the middle of a game, the picture was still empty after 30 seconds, and came back with the next move.

### For the owner to decide

4. **Should a phone show who won without being scrolled?** On a screen of 390 by 664, open the result of the ticket's case 5. The balls cross the line together, the graph ends at zero, and nothing more happens. "Ann wins on the tie-break" is just below the screen's edge, so the race looks like a dead heat. After a race of your own there, "Send the result" is a whole screen further down. The ticket only asks that it be in sight at 1280 by 800.
5. **Should a damaged link that only deals a game say so too?** "Challenge a friend" copies such a link before the result, as in `/?game=744334&rival=newton`. In a fresh browser, `/?game=` and `/?game=744334.` each deal a random game without a word. Cut to `/?game=7443`, it deals that game, and cut to `…&rival=new`, it plays Galileo. So two friends may compare times from different rolls. README.md says that "a link that's cut short" gets "This link is damaged", but the ticket that added it asked that only of a challenge or a result.
