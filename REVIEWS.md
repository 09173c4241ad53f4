# Reviews

## 2027-01-08, at 8d41315

One small bug, and none in the game's rules or in game links.

### What I tried

All of it was on the built page, in Chromium. Touch and a phone's screen were emulated.

- **The rules.** I played 60 games, 20 in each weather, by keys, clicks and links, beside a separate model written from README.md. Shouts, rings, gold, 263 hints, copied links, stars, hindsight and the replay all agreed. What's promised stayed in view at 1280 by 800 and at 390 by 664.
- **Odd links.** About 30, with escaped commas, broken escapes, wide digits, a fragment, a repeated `turns` and odd roofs. Also Back and Forward across a link, and Back while the bolt's question is open.
- **Doing it twice.** Double clicks and taps, a held Enter, keys behind a dialog, and eight copies on top of a warning.
- **Saves.** Storage that was really full, blocked, cleared, damaged or cut short, with one tab or two.
- **Size.** Links of 500, 3,000 and 10,000 turns open in about 1, 3 and 10 s. Bolting them takes about 1, 6 and 17 s.

### Bugs

1. **With storage full, a damaged game's text is erased.** This is minor, since it takes both faults at once.
   - Input: set `diary` in local storage to the text below, fill the rest of the storage, open `?weather=breezy&roof=1`, and press H.

         {"roofs":{"calm-3":{"turns":[1,2,24],"is_bolted":false,"notes":{"gran":{},"dad":{},"pip":{}},"hints":[]}}}

   - Right answer: that text is still in storage. README.md says "The damaged text stays in the browser's storage under another key", and it's the only copy of that game. A save that's cut short is kept in the same situation, and the page shows "Not saved" until there's room.
   - What it did: it said "A saved game couldn't be read.", saved the new turn over the text, and kept it under no key.
   - Even with room, the text stays only until the next damaged game, whose text takes its place.

### For the owner to decide

I saw each of these. README.md gives the rule behind each, so I haven't counted them as bugs.

1. **A link doesn't always give its turns, though the ticket says "in any browser".** Hold once on breezy roof 1, and open `?weather=breezy&roof=1&turns=180,180,90`. The game stays at its one hold, with a warning. So a friend who has played that roof can't see where you're stuck, and the warning doesn't mention README.md's way round, a private window.
2. **A link uses up a roof, with no question and no way back.** Open a friend's link with 16 turns on breezy roof 1, which you haven't played. Your own game there is now two turns late for good, so its second star can't be won.
3. **A guess in another tab can undo an unsaved bolt.** Take one turn, fill the storage, take two more and bolt. Make room, and press + in a second tab before the first tries again. The first goes back to one turn, unbolted, and says that its game was replaced. Six shouts are gone, and the player has seen the answers.
4. **A link clears the count of hints.** Ask the neighbor, copy the link, and finish in another browser. The copied result mentions no hint.

## 2027-01-08, at e88914b

A second look, at what the review above left out. One new bug. That review's bug is still there.

### What I tried

All of it was on the built page, in Chromium. Touch, screen sizes, clocks and languages were emulated.

- **Stale screens.** 700 random steps in two tabs: turns, guesses, pins, hints, bolts, replays, changes of weather, Back and Forward. After every third step, both tabs matched a freshly opened one.
- **Dates.** Far time zones, other calendars and languages, 1970 and 2300, the day after roof 9,999, and Today's and Back after midnight.
- **Input.** Keys in the list of bearings, modifier keys, a drag that leaves the dial or is interrupted, and double clicks on buttons that vanish.
- **The browser.** A frozen tab, one brought back from Back's cache, copying over plain HTTP, high contrast, and a dozen window sizes.
- **Releases.** A new release and a rollback under an open tab lost nothing. A tab from before the neighbor, built with today's Stet, didn't drop hints as README.md warns. It showed "Not saved" instead.
- **Size.** A turn takes about 0.2 s with 3,000 saved games, and 1 s with all 29,997. A step of a 500-turn replay takes about 0.1 s.
- **README.md's other gaps.** Tabs that save together (the bug below), and a misspelled `roofs` in a save, which empties every game without a word, as it says.

### Bugs

1. **Of two game links that load together, one loses all of its turns, with no warning.**
   - Input: start with empty storage and an empty cache, and serve the page's script 1.5 s late, as a slow connection would. On another page, middle-click these two links 0.7 s apart, so that each opens in a tab.

         ?weather=calm&roof=1&turns=180,180,90
         ?weather=breezy&roof=1&turns=180,180,90

   - Right answer: each tab has its three turns, and both games are saved. The ticket says that opening a link "puts that roof's game at exactly those turns", and that "A link changes no other roof's game" must hold.
   - What it did: in 20 tries of 20, only one game was saved. The other tab had no turns, no warning and no "Not saved". Its address had lost `turns=`, so only the original link could bring them back. Three links lost a game in 10 tries of 10.
   - With no delay on the script, links opened at the same moment lost a game in 13 tries of 20, and links opened 0.7 s apart in none of 10.
   - README.md does say that "one entry can be lost" if two tabs save "within a few milliseconds". I count it as a bug because ordinary clicks get there, the entry is a link's whole game, and saves 22 ms apart were lost too.

### For the owner to decide

1. **The game is very awkward on a phone held sideways.** README.md promises only two sizes, so I haven't counted this as a bug. Open breezy roof 1 at 844 by 340. **Hold it**, **Ask the neighbor** and **Bolt it** stay off the screen until about the last 20 pixels of a 740-pixel scroll. There, the hint is out of sight, and so are the newest shouts for the first seven turns. After turn 14, each turn pushes the buttons down again. A 1024 by 550 window also shows those buttons only at the foot of the page, even when one has the keyboard's focus.
