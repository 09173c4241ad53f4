# Reviews

## 2027-01-08, at 8d41315

One small bug, and none in the game's rules or in game links.

### What I tried

All of it was on the built page, in Chromium. Touch and a phone's screen were emulated.

- **The rules.** I played 60 games, 20 in each weather, by keys, clicks and links, beside a separate model written from README.md. Shouts, rings, gold, 263 hints, copied links, stars, hindsight and the replay all agreed. What's promised stayed in view at 1280 by 800 and at 390 by 664.
- **Odd links.** About 30, with escaped commas, broken escapes, wide digits, a fragment, a repeated `turns` and odd roofs. Also Back and Forward across a link, and Back while the bolt's question is open.
- **Doing it twice.** Double clicks and taps, a held Enter, keys behind a dialog, and eight copies on top of a warning.
- **Saves.** Storage that was really full, blocked, cleared, damaged or cut short, with one tab or two.
- **Size.** Links of 500, 3,000 and 10,000 turns open in about 1, 3 and 10 s. Bolting them takes about 1, 6 and 17 s.

### Bugs

1. **With storage full, a damaged game's text is erased.** This is minor, since it takes both faults at once.
   - Input: set `diary` in local storage to the text below, fill the rest of the storage, open `?weather=breezy&roof=1`, and press H.

         {"roofs":{"calm-3":{"turns":[1,2,24],"is_bolted":false,"notes":{"gran":{},"dad":{},"pip":{}},"hints":[]}}}

   - Right answer: that text is still in storage. README.md says "The damaged text stays in the browser's storage under another key", and it's the only copy of that game. A save that's cut short is kept in the same situation, and the page shows "Not saved" until there's room.
   - What it did: it said "A saved game couldn't be read.", saved the new turn over the text, and kept it under no key.
   - Even with room, the text stays only until the next damaged game, whose text takes its place.

### For the owner to decide

I saw each of these. README.md gives the rule behind each, so I haven't counted them as bugs.

1. **A link doesn't always give its turns, though the ticket says "in any browser".** Hold once on breezy roof 1, and open `?weather=breezy&roof=1&turns=180,180,90`. The game stays at its one hold, with a warning. So a friend who has played that roof can't see where you're stuck, and the warning doesn't mention README.md's way round, a private window.
2. **A link uses up a roof, with no question and no way back.** Open a friend's link with 16 turns on breezy roof 1, which you haven't played. Your own game there is now two turns late for good, so its second star can't be won.
3. **A guess in another tab can undo an unsaved bolt.** Take one turn, fill the storage, take two more and bolt. Make room, and press + in a second tab before the first tries again. The first goes back to one turn, unbolted, and says that its game was replaced. Six shouts are gone, and the player has seen the answers.
4. **A link clears the count of hints.** Ask the neighbor, copy the link, and finish in another browser. The copied result mentions no hint.
