# Reviews

## 2027-01-08, of commit 5c29091

One small bug, in the record. None was found in the race, the tie-break or the links.

Moves are written as in README.md. Game 3 rolls 5, 4, 2, 4, 3, 3, 2, 5, 6, 2.

### What was tried

All of it was on the built page, in Chromium.

- Sixty races between friends on different courses, half of them with equal times, against a separate model. The clocks, winner, record and graph's figures agreed, and so did a watcher's verdict with either player as the sender. In eight of them, hindsight matched a search of every ramp.
- The ticket's cases 1 to 5, held keys, double clicks, scrubbing, and sending or reloading twice.
- Two tabs at once, Back to a page whose record had changed meanwhile, a link that arrives while the rival is finishing, a reload under its question, and a corrupt record, rival or name in storage.
- Links that are cut, padded, deeply nested, out of range or illegal, and a browser that refuses the clipboard.
- Wide, blank, equal, right-to-left and HTML-like names, and windows from 360 to 1920 pixels wide.

Not tried: any other browser, and the sound.

### Bugs

**1. A game that you've just watched or raced again can be forgotten one game later, and then counts as a first try.** It needs a record that has reached 200 games, so it's rare.

- **Input.** In a fresh browser, race game 3 against Bernoulli with `32145678`. Watch a result for each of games 1000 to 1198. Watch a result of game 3, which lists all its rolls. Race game 7 against Galileo. Now open a challenge to game 3 from Ann, who played `12345678DD`, answer with `1326784DD5`, and send the result.
- **Right answer.** The race isn't counted, and the link says that you had seen these rolls, since you watched them only two games ago. README.md says that watching a result "counts as having seen its rolls from the moment that it opens", and that a game doesn't count if it's "among the last 200 that it saw".
- **What it did.** The record shows "Against friends: 1 won, 0 lost", and the link has `"seen":false` for the answer.
- It's the same if you race game 3 again in place of watching it. After game 7, a third race against Bernoulli takes that record from "0 won, 1 lost" to "1 won, 1 lost".

### For the owner to decide

1. **Should the page ask before it drops a result that hasn't been sent?** Answer Ann's challenge with `1326784DD5`, and win. Then press N or "Retry these rolls", or open another link in that tab. The race is gone unasked, and Back doesn't restore it after a link. Playing the same moves again gives a result that tells Ann that you "had seen these rolls", so an honest first try can no longer be sent. README.md only promises to ask until the race starts.
2. **Should the tie-break settle identical ramps?** This is README.md's open question. Against Ann's `12345678DD` in game 3, `12D45678D3` fills the same ramp two rolls later, and gets "A dead heat". That follows SPEC.md, but not the ticket's "when the two times are equal".
3. **Is timing each section to the millisecond still fine enough?** It was settled before the ticket asked that a ball that's "faster, even by a millisecond" wins. That holds of the clocks, but rounding can hide a few milliseconds. In game 3, `3248DD5617` beats `16475D823D` "by 0.001 s", though unrounded it's 4 ms slower. Ramps that are nearly 5 ms apart there can have equal times, and so go to the tie-break.

Leaving a game was tried too. After nine rolls of a challenge, a player can leave, open it again and win, and that counts and isn't marked as seen. The owner has already accepted this limit.
