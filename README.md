# Better, Worse, Hold It

A coffee-break puzzle. You're on the roof with an aerial, and Gran, Dad and Pip are downstairs, each watching a different channel. After every turn they shout better, worse or same, but each is a fixed, unknown number of turns behind. Untangle the delays, locate the transmitters, and bolt the aerial where everyone has a picture. Then see what was on their screens all along.

It's a web page of HTML and SVG, written in Stet. Stet's pages are experimental, and this one has been tried only in Chromium.

    stet run --watch    # serves the page, and needs Node 22.15 or later
    stet test           # runs the tests, some of them in Chromium
    stet prove          # proves the claims
    stet release        # writes the site to site/dist

## How to play

1. Drag the aerial to aim it, and press **Turn**. Or press **Hold it**, which puts a "Same" in everyone's shouts, sooner or later. A double click on either spends one turn.
2. Guess a delay with **+** and **−** in the log. That relative's shouts slide up beside your moves, and their ring lights up wherever their transmitter could be.
3. Press a ring to pin a transmitter. With three pins, the dial turns gold where everyone would have a picture.
4. Turn there, and **Bolt it**.

The keys are ← and → to aim, T to turn, H to hold, N to ask the neighbor and B to bolt.

There's a star each for three pictures, for getting them before the shows start, for the three delays and for the three exact pins. Being sure in time isn't promised on every roof. You can play on after the shows have started.

| Weather | Turns behind | Winning headings, of 24 | Turns before the shows |
|-|-|-|-|
| Calm | 1 to 3 | 3 | 16 |
| Breezy | 1 to 4 | 2 | 14 |
| Gale | 1 to 5 | 1 | 13 |

The first shouts are about the turns before you climbed up, when only the wind moved the aerial. Those moves are in the log too. Whatever a relative hadn't got round to when you bolt it is marked "unsaid". In a wide window, the log scrolls to its newest row after each turn.

There are 9,999 roofs in each weather. The page opens on today's, and an address such as `?weather=gale&roof=12` names any other. Your first turn, guess, hint or bolt puts the roof in the address, so a reload after midnight keeps it.

Each game is saved in the browser, and a bolted roof stays bolted. If a save fails, the game goes on, and the page shows "Not saved" for as long as anything on any roof is unsaved. It tries again with each move, and every ten seconds. Reloading or closing the page before then loses what's unsaved. If another tab has saved a game on the same roof meanwhile, that's the one that's kept, and the page says so until that's dismissed.

Each roof is saved apart, so a save on one never costs another anything, however close together they come. **If two tabs save on the same roof at the same moment, one whole game wins,** and the other tab's entry is lost with no warning.

A damaged game's text is never erased to make room. It stays where it is until you play that roof again, and is then copied to another key before the new game replaces it. If there's no room for the copy and the new game, the game goes on with "Not saved" until there is. A later damaged save on the same roof takes that copy's place. The one diary that earlier versions saved is still read, but never changed, so any damage there just stays.

### Game links

From the first turn until the bolt, **Copy game link** copies the roof's link with your turns added, such as `?weather=breezy&roof=1&turns=180,180,90`. The list has the aerial's heading after each turn, so a hold repeats one. Copying changes nothing in the game.

Opening the link, in any browser, brings that roof's game up to those turns. They count toward the shows, and are saved like any others. The address then names only the weather and the roof. **A link carries no guesses or hints.** Those that the browser already has on that roof stay, though a new turn ends the hint on show, as always.

**A link only ever adds turns,** since shouts are never dropped from the log, and a bolted roof stays bolted. So if the browser's game on that roof is bolted, has gone further than the link, or has turned another way, it's kept as it is, and the page says so until that's dismissed. To see such a link's game, open it in a private window.

Each entry must be one of 0, 15, 30 and so on to 345, written just so, and the link must name a real weather and roof. Otherwise none of its turns is taken, the page opens as it would without them, and it says "That link's turns couldn't be read." until that's dismissed. The turns leave the address either way, so a reload doesn't say it again. An empty `turns=` is the same as none.

### The neighbor

He knows only the moves, the shouts, the reaches and the weather's longest delay, and ignores your guesses. A *fit* for a relative is a delay and a bearing that would have given all of their shouts so far. A heading is *safe* if it's within reach of every fit's bearing, for all three relatives.

Until the bolt, **Ask the neighbor** gives a hint, and spends no turn. For each relative, it lists the delays that fit, and gives the bearing if only one fits, or else how many do. Then he advises:

1. "Bolt it here.", if the aerial's heading is safe.
2. Otherwise the nearest safe heading, if there is one: "195° is safe."
3. Otherwise the most telling heading: "Try 180°.", or "Hold it." for the aerial's own. That's the one that leaves the fewest pairs of a relative's fits shouting alike from now on, if you went there and held for good.

Ties go to the nearest heading, and then clockwise. Asking sets the aim to his heading. The hint stays until the next turn or the bolt. A reload keeps the hint but not the aim, which asking again puts back.

Asking counts one hint in that roof's saved game, and asking again before the next turn is free. Hints cost no star, but the verdict and the copied result say how many you had, if any.

The verdict also gives the first turn after which any heading was safe. It says "That was lucky!" of three pictures at a heading that wasn't safe when it was bolted. In the replay, the rings light by the true delays, and only the shouts heard up to the turn on show.

## The rules that it keeps

### Proved

All but the last three of these are about the game's rules, in site/src/rules. That the page uses them properly is only tested, as the next section says.

- **Every shout is truthful.** It compares the aerial's position before and after one move, made exactly as many turns ago as that relative is behind. It's "better" just when that move ended nearer their transmitter, and "worse" just when it ended further away. No turn changes a delay.
- **Every neighborhood can be won.** Some heading always gives all three channels a watchable picture. Each roof has its weather's number of winning headings, starts on none of them, and has no delay longer than its weather allows.
- **No shout is dropped.** Every turn has three shouts in the log. No later turn, link, guess, hint or bolt removes or changes one.
- **The delays and bearings stay secret until the aerial is bolted.** Before then, the page is given only the moves, the shouts and each channel's reach, and no star is earned. Two games that agree on those look the same to the page, whatever their delays and bearings.
- **The rings and the gold follow your guesses.** A bearing is lit just when a transmitter there, at the guessed delay, would have given all of that relative's shouts. So the right delay always lights the real one. A heading is gold just when it's within reach of all three pins.
- **A safe heading always wins.** Bolting at a heading that the neighbor calls safe, or where he says "Bolt it here.", gives three pictures.
- **Following the neighbor always reaches "Bolt it here.",** from any position before the bolt. It isn't promised to be in time for the shows.
- **He gives away no secret.** Two unbolted games with the same moves, shouts and reaches get the same hint, whatever their delays, bearings and guesses.
- **His hint follows the rules above.** It has just the delays and bearings that fit, and no delay that the weather doesn't allow. He advises the nearest safe heading whenever there is one, and otherwise the one that he scores as most telling. Ties go to the nearest, and then clockwise. That his scores are right is only tested.
- **Every hint is counted, in the game where you asked.** A hint shows only once it's been counted, and stays until the next turn or the bolt. Asking adds one to the count, unless a hint is already showing, and nothing else changes it. A link doesn't carry the count to another browser.
- **The verdict's hindsight is right.** No heading was safe before the turn that it names, and one was from then on. If it names no turn, no heading ever was. A game is lucky just when it has three pictures at a heading that isn't safe.
- **The stars are fair.** The first is earned just when the aerial is bolted within reach of all three transmitters, and the second when that also took no more turns than the weather allows. The third is earned just when all three delays are right, and the fourth when all three pins are.
- **What's recorded is what you did.** A turn adds that turn, a link adds the turns that the game lacks, a guess changes only that relative's guesses, asking counts a hint, and a bolt bolts the aerial. None of them does anything else, and after a bolt nothing changes, not even the count of hints.
- **A link carries the turns.** On the same roof in a new browser, a link's list of turns gives the same moves and shouts as the game that it came from. A list is accepted just when it's empty or every entry is one of 0, 15 and so on to 345, written just so.
- **A link only adds turns.** If a game isn't bolted, and the link begins with all of its turns, the game ends up at exactly the link's. Otherwise it doesn't change. No link changes a guess, or another roof's game.
- **Each roof has its own game.** It starts with no turn, guess, hint or bolt. Recording on one leaves every other roof and weather alone. Working out a saved game's shouts from its turns never crashes.
- **A guessed delay is never longer than the weather allows.** A longer one in a save counts as no guess. If a saved delay isn't from 1 to 5 at all, keeping the rest of that game is only tested.
- **After a failed save, two tabs' games are never mixed, but one can be lost.** If another tab has since saved any change to a roof, even a guess, its game replaces this tab's there. Every other roof keeps this tab's game. The roofs to warn you about are just those whose unsaved game was replaced by a different one.
- **Saving a roof's game writes no key that holds another roof's,** and nothing writes the diary that earlier versions saved. That the right roofs are saved is only tested.
- **A save replaces damaged text only once that's been copied.** It first reads what's under its key, and if that can't be read as a game, it goes on only if the browser took the copy.
- **Bolting takes your yes.** The page asks for a bolt to be saved only after you've accepted a question. What the question says is only tested.

The last three rest on Stet's experimental model of a page.

### Where the proofs stop

- **The page around the rules is only tested.** That covers what it draws, which guesses it gives the rings, what each control or link records and on which roof, and writing and reading a link's address.
- **So is the rest of saving,** in saves.stet. No proof stops that file from saving the wrong game or a bolt that nobody asked for, from mishandling a failed save, or from peeking at the answers. The claims in app.stet do prove that the rest of the page has no other way to get the answers or to save, and only one way to bolt.
- **A game can be lost, with its shouts, hints and bolt.** That happens if it's unsaved when the page is closed or reloaded, if another tab's game on the same roof replaces it, or if its save is damaged. The rules above hold within a game for as long as it's kept.
- The reaches are shown on purpose, as the pins' arcs and the gold. With the number of winning headings, they hint at how far apart the transmitters are. The generator also never starts near a winning heading, puts two transmitters on one bearing, or gives all three relatives one delay.
- The secret is kept from the screen, and not from someone who runs the page's code or bolts the same roof in another browser.
- Earlier versions kept every game in one diary, and can't see what this one saves. What a tab that's still running one of them saves on a roof counts only until this version has saved there.

### Checked as it runs

- The generator checks the winning headings and the start of each neighborhood that it draws, and draws again until one passes.
- A save is checked as it's read. If one roof's game is damaged, that roof starts afresh. If an earlier version's diary can't be split into roofs, all that were saved only there do. The damaged text stays in the browser's storage, and the page says that a saved game couldn't be read, until that's dismissed. It says so at each opening until it has saved a game. A misspelled name in a save may go unnoticed, and that field or roof is then read as if it had never been saved.

### Only tested

- **A roof never changes,** since a save or a link names it only by its weather and number. A test has digests of all 29,997 puzzles, which also shows that the generator finishes. It runs as native code, and `stet test --scripts` runs it as JavaScript too.
- There's usually enough time. On the first 100 roofs in each weather, a simple program that sees only the shouts always finds every delay and transmitter, and on at least 90 it does so in time.
- Games survive a reload, and saves from the first version still open. Tabs share them, and a tab that has missed another's save doesn't undo it. A damaged game costs no other roof its own.
- Links for different roofs that load together all keep their turns, and damaged text outlasts a turn with storage full. `stet test --scripts` tries both on Chromium's own storage.
- "Not saved" shows just when a reload would lose a turn, a guess, a hint or a bolt. Once there's room, an open page saves within a minute, and undoes nothing that another tab has saved.
- No turn removes a shout, whichever saves fail, unless another tab's saved game has won that roof. Two tabs are compared with a plain model. The page says once which roof's unsaved game was replaced.
- Copying a link changes no hint, aim or save. Opening one saves its turns, even if room comes only later, and takes them out of the address. The page says when a link couldn't be read, or a game was kept in its place.
- A link with 500 turns opens. Its speed was only measured by hand, in Chromium: under a second more than an empty roof takes.
- Midnight never changes the roof that's on the screen.
- The aerial is bolted only at the heading that the question named. If another tab has moved or bolted it meanwhile, the page says which.
- Only a finished game is ever rewound, so until then the dial shows the aerial where it is.
- The page keeps the secret. Two pairs of roofs with the same shouts and different answers are played side by side, and read the same until they're bolted.
- The advice stops telling you to wait for your first hold or move once the weather's longest delay has passed, whatever the real delays are.
- At 1280 by 800, each turn leaves the newest row, the log's + and − and the dial in view, and earlier rows can be scrolled back to. A hint is in view with them, and moves no button. It takes the place of the general advice, which moves under the buttons.
- At 390 by 664, the newest three shouts, any hint, the dial and its buttons are on the screen without scrolling. After the bolt, so are the verdict, the dial and the replay's controls.
- At 844 by 340 and 1024 by 550, the dial has a column to itself. The newest three shouts, any hint, the dial and its buttons are on the screen without scrolling, after any number of turns. The log, and everything that follows the bolt, can be scrolled to.
- At all four sizes, a single notice leaves the shouts, the hint, the dial and its buttons uncovered. In all but the largest, it lies over the title and the choice of weather. Notices pile up in one list, so none hides another or "Not saved". Several can cover part of the game, and a list that's too tall for the window scrolls.
- At 1280 by 800 and 390 by 664, **Copy game link** is in view, in a corner of the dial, and moves nothing when it appears.
- At any width from 360 up, that button covers no part of the dial or its labels, and a hint moves no button, not even the log's. Tests try 15 widths at four heights.
- The neighbor answers after 500 turns. His speed was only measured by hand, in Chromium: about 0.2 s there, and on a gale's first turn, which has the most fits.
- The replay's rings go by the turn on show.
- Buttons can be read, a notice's too. `stet test --scripts` measures their contrast in pictures of the page, which needs Python 3.
- The page draws what the rules say, and its controls do what they say. Page tests read back the log, the dial, the hints, the verdict and the screens, and compare them with a game worked out by hand.

## The code

| In site/src | What it has |
|-|-|
| rules/ | The game, as plain types and functions with their claims |
| rules/sight.stet | All that the page is told about a game, and the proof that it keeps the secret |
| rules/neighbor.stet, fits.stet, telling.stet | The hints, what the shouts prove, and the most telling heading |
| rules/link.stet | The list of turns in a game's link, and the proof that it carries the game |
| rules/shelf.stet | The keys in the browser's storage, and reading the games from them |
| saves.stet | Saving, trying again, and hearing other tabs |
| play.stet, replay.stet, address.stet | The page's state |
| app.stet, keys.stet, views/ | The views, each with its style sheet, and the shortcuts |

The page uses Stet's look, icons, dialogs, toasts and shortcuts. It leaves out extra/data_table, since the log's columns have to slide past each other, and must never be sorted or filtered. It leaves out tabs, since each weather is a link to its own puzzle.
