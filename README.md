# Better, Worse, Hold It

This is a puzzle for a coffee break, and you play it in a browser. You're on the roof with an aerial, and Gran, Dad and Pip are downstairs, each watching a different channel. After every turn they shout better, worse or same, but each is a fixed, unknown number of turns behind. Your job is to untangle the delays, locate the transmitters, and bolt the aerial where everyone has a picture. Then you see what was on their screens all along.

## Start a game

The page is written in Stet, and serving it takes Node 22.15 or later. Stet's pages are experimental, and this one has been tried only in Chromium. Run this command in the project's folder:

    stet run --watch

Then open <http://127.0.0.1:8080/?weather=breezy&roof=1>, and let the neighbor talk you through a first game.

1. Press **Ask the neighbor**. He says "Try 180°.", and aims there for you.
2. Press **Turn to 180°**. Gran and Pip shout "Better!", and Dad shouts "Worse!" They're all still talking about moves that the wind made before you climbed up.
3. Ask and turn five more times, to 210°, 330°, 90°, 120° and 195°.
4. Ask once more, and he says "Bolt it here." Press **Bolt it at 195°**, and then **Bolt it**.

You get two of the four stars, and the page says:

    Everyone has a picture!
    Bolted at 195° after 6 turns.
    A safe heading could be known after turn 5. You had 7 hints.

To work out a roof for yourself, press **New roof** and play like this:

1. Drag the aerial to aim it, and press **Turn**. Or press **Hold it**, which puts a "Same" in everyone's shouts, sooner or later.
2. Guess a delay with **+** and **−** in the log. That relative's shouts slide up beside your moves, and their ring lights up.
3. Press a ring to pin a transmitter. With three pins, part of the dial turns gold.
4. Turn to the gold, and **Bolt it**.

The keys are ← and → to aim, T to turn, H to hold, N to ask the neighbor and B to bolt.

## What's proved, and what's only tested

The game's own rules are proved for every game, in site/src/rules. That covers the shouts, the stars, the hints, a link's turns and whose game is kept after a failed save. The three rules marked † are proved of the page itself, and rest on Stet's experimental model of a page.

The page around the rules is only tested. That covers what it draws, which guesses it gives the rings, what each control or link records and on which roof, and writing and reading a link's address. Tests read back the log, the dial, the hints, the verdict and the screens, and compare them with a game worked out by hand.

Most of saves.stet is only tested too. No proof stops it from saving the wrong game or a bolt that nobody asked for, from mishandling a failed save, or from peeking at the answers. It's proved that the rest of the page has no other way to get the answers or to save, and only one way to bolt.

The sections below give every rule, by subject, and say how each is checked.

### Roofs

| Weather | Turns behind | Winning headings, of 24 | Turns before the shows |
|-|-|-|-|
| Calm | 1 to 3 | 3 | 16 |
| Breezy | 1 to 4 | 2 | 14 |
| Gale | 1 to 5 | 1 | 13 |

**Proved**

- Every roof can be won. It has its weather's number of winning headings, starts on none of them, and has no delay longer than its weather allows. The headings and the start are checked on every draw, as described below.
- Each roof has its own game, which starts with no turn, guess, hint or bolt. Nothing that's recorded on one roof changes another's game.

**Only tested**

- There are 9,999 roofs in each weather, and none ever changes, since a save or a link names it only by weather and number. A test has digests of all 29,997, as native code and as JavaScript, which also shows that the generator finishes.
- The page opens on today's roof, unless the address names another. Your first turn, guess, hint or bolt puts the roof in the address, so a reload keeps it. Midnight never changes the roof on the screen.
- There's usually enough time to be sure, though that isn't promised. On the first 100 roofs in each weather, a simple program that sees only the shouts finds every delay and transmitter, and on at least 90 it does so in time.

The generator draws neighborhoods until one passes its check. That check also refuses one that starts near a winning heading, puts two transmitters on one bearing, or gives all three relatives one delay.

### Playing

**Proved**

- Every shout is truthful. It's about the move made exactly as many turns ago as that relative is behind. It's "better" just when that move ended nearer their transmitter, and "worse" just when it ended further away. No turn changes a delay.
- Every turn has three shouts in the log, and no later turn, link, guess, hint or bolt removes or changes one.
- A turn adds that turn, a guess changes only that relative's guesses, and a bolt bolts the aerial. None of them does anything else, and after a bolt nothing changes.
- The delays and bearings stay secret until the bolt. Before then no star is earned, and the page is given only the moves, the shouts and each channel's reach.
- A bearing is lit just when a transmitter there, at the guessed delay, would have given all of that relative's shouts. So the right delay always lights the real one. A heading is gold just when it's within reach of all three pins.
- The page asks for a bolt to be saved only after you've accepted a question. †
- The first star is earned just when the aerial is bolted within reach of all three transmitters, and the second when that also took no more turns than the weather allows. The third is earned just when all three delays are right, and the fourth when all three pins are.

**Only tested**

- The first shouts are about the wind's moves, which are in the log too. Whatever a relative hadn't got round to by the bolt is marked "unsaid".
- A double click on **Turn** or **Hold it** spends one turn. You can play on after the shows have started.
- The page keeps the secret. Two pairs of roofs with the same shouts and different answers read the same until they're bolted. The advice stops telling you to wait for your first hold or move once the weather's longest delay has passed, whatever the real delays are.
- The aerial is bolted only at the heading that the question named. If another tab has moved or bolted it meanwhile, the page says which.
- Only a finished game is ever rewound. In the replay, the rings go by the true delays, and only the shouts heard up to the turn on show.

The secret is kept from the screen, and not from someone who runs the page's code or bolts the same roof in another browser. The reaches are shown on purpose, as the pins' arcs and the gold. With the number of winning headings, they hint at how far apart the transmitters are.

### The neighbor

A *fit* for a relative is a delay and a bearing that would have given all of their shouts so far. A heading is *safe* if it's within reach of every fit's bearing, for all three relatives. Until the bolt, a hint lists the delays that fit each relative, and gives the bearing if only one fits, or else how many do. Then it advises:

1. "Bolt it here.", if the aerial's heading is safe.
2. Otherwise the nearest safe heading, if there is one: "195° is safe."
3. Otherwise the most telling heading: "Try 180°.", or "Hold it." for the aerial's own. That's the one that leaves the fewest pairs of a relative's fits shouting alike from now on, if you went there and held for good.

Ties go to the nearest heading, and then clockwise.

**Proved**

- His hint follows those rules, given his scores for how telling each heading is. It has no delay that the weather doesn't allow.
- He gives away no secret, and ignores your guesses. He knows only the moves, the shouts, the reaches and the weather's longest delay.
- Bolting at a safe heading gives three pictures.
- Following him always reaches "Bolt it here.", from any position, though it may not be in time for the shows.
- A hint shows only once it's been counted in that roof's game, and stays until the next turn or the bolt. Asking adds one to the count, unless a hint is already showing, and nothing else changes it. It costs no turn and no star.
- The verdict names the first turn after which any heading was safe, or none if none ever was. It says "That was lucky!" just when there are three pictures at a heading that wasn't safe.

**Only tested**

- His scores are right.
- Asking sets the aim to his heading. A reload keeps the hint but not the aim, which asking again puts back.
- The verdict and the copied result say how many hints you had, if any.
- He answers after 500 turns. Measured by hand, that takes about 0.2 s, and so does a gale's first turn, which has the most fits.

### Game links

From the first turn until the bolt, **Copy game link** copies an address such as `?weather=breezy&roof=1&turns=180,180,90`. The list has the aerial's heading after each turn, so a hold repeats one.

**Proved**

- In a new browser, a link gives the same moves and shouts as the game that it came from.
- A list is accepted just when it's empty or every entry is one of 0, 15, 30 and so on to 345, written just so.
- A link only adds turns. If the game on that roof isn't bolted, and the link begins with all of its turns, the game ends up at exactly the link's. Otherwise it doesn't change.
- A link carries no guesses and no count of hints. Those that the browser already has stay, though a new turn ends the hint on show.

**Only tested**

- Copying changes no hint, aim or save.
- A link's turns count toward the shows, and are saved like any others. An empty `turns=` is the same as none.
- If a game was kept because it's bolted, has gone further or has turned another way, the page says so until that's dismissed. To see that link's game, open it in a private window.
- If the list isn't accepted, or the link names no real weather and roof, the page opens as it would without the turns. It says "That link's turns couldn't be read." until that's dismissed.
- The turns always leave the address, so a reload doesn't open the link again.
- A link with 500 turns opens. Measured by hand, it takes under a second more than an empty roof.

### Saving

Each roof's game is saved in the browser under its own key, and tabs share them. Earlier versions kept every game in one text, the *old diary*.

**A game can be lost, with its shouts, hints and bolt,** and the rules above hold for as long as it's kept. It's lost if the page is closed or reloaded while it's unsaved, if another tab's game replaces it, or if its save is damaged. If two tabs save on the same roof at the same moment, one whole game wins, with no warning. A misspelled name in a save may go unnoticed too, and that field or roof is then read as if it had never been saved.

**Proved**

- A save writes no key that holds another roof's game, and nothing writes the old diary. †
- A save replaces damaged text only once the browser has taken a copy of it, under another key. †
- After a failed save, two tabs' games are never mixed. If another tab has since saved any change to a roof, even a guess, its game replaces this tab's there. Every other roof keeps this tab's game for as long as any save is waiting, even if its own save is erased or damaged. The roofs to warn you about are just those whose unsaved game was replaced by a different one.
- A saved delay that's longer than the weather allows counts as no guess.
- Working out a saved game's shouts from its turns never crashes.

**Only tested**

- Games survive a reload, and a bolted roof stays bolted. A tab that has missed another's save doesn't undo it. Saves on different roofs are all kept, however close together they come.
- If a save fails, the game goes on. "Not saved" shows just when a reload would lose a turn, a guess, a hint or a bolt on any roof. The page tries again with each move and every ten seconds, so it saves within a minute of there being room, and undoes nothing that another tab has saved.
- Whichever saves fail, no turn removes a shout, unless another tab's game has won that roof. The page then says once which roof it was, until that's dismissed.
- A save is checked as it's read. A damaged game starts afresh, and costs no other roof its own. If the old diary can't be split into roofs, all that were saved only there start afresh. The page says that a saved game couldn't be read, until that's dismissed, and again at each opening until it has saved a game.
- Damaged text stays where it is until you play that roof again. If there's no room for both its copy and the new game, that game is "Not saved" until there is. A later damaged save on the same roof takes the copy's place.
- A saved delay that isn't from 1 to 5 costs only that guess.
- The old diary still opens, even from the first version. Earlier versions can't see what this one saves, and what they save on a roof counts only until this one has saved there.

### Window sizes

All of this is only tested. At each of these four sizes, the newest three shouts, any hint, the dial and its buttons are on the screen without scrolling, after any number of turns.

| Size | What else holds there |
|-|-|
| 1280 by 800 | The log scrolls to its newest row after each turn, its + and − stay in view, and earlier rows can be scrolled back to. **Copy game link** is in view, and moves nothing when it appears. |
| 390 by 664 | The same goes for **Copy game link**. After the bolt, the verdict, the dial and the replay's controls are on the screen. |
| 844 by 340, and 1024 by 550 | The dial has a column to itself. The log, and everything that follows the bolt, can be scrolled to. |

- At those sizes, a single notice leaves the shouts, the hint, the dial and its buttons uncovered. In all but the largest, it lies over the title and the choice of weather. Notices pile up in one list, so none hides another or "Not saved". Several can cover part of the game, and a list that's too tall for the window scrolls.
- At any width from 360 up, **Copy game link** sits in a corner of the dial, and covers no part of it or its labels. A hint moves no button, not even the log's. It takes the place of the general advice, which moves under the buttons. Tests try 16 widths at four heights.
- Buttons have enough contrast to be read, a notice's too.

## The code

    stet test             # runs the tests, some of them in Chromium
    stet test --scripts   # also runs the scripts in test/, one of which needs Python 3
    stet prove            # proves the claims
    stet release          # writes the site to site/dist

Paths are from site/src unless they begin with a slash. A file such as log.stet has its styles in log.css and its tests in log.tests.

| Program | What it has |
|-|-|
| rules/ | The game, as plain types and functions with their claims |
| rules/sight.stet | All that the page is told about a game, and the proof that it keeps the secret |
| rules/neighbor.stet, fits.stet, telling.stet | The hints, what the shouts prove, and the most telling heading |
| rules/link.stet | The list of turns in a game's link |
| rules/progress.stet, diary.stet | One game's record, and a game for each roof |
| rules/storage_keys.stet, shelf.stet | The keys in the browser's storage, and reading sound, damaged and old saves |
| rules/unsaved.stet | A tab's unsaved games, and how they give way to another tab's |
| saves.stet | Writing saves, trying again, and hearing other tabs |
| play.stet, replay.stet, address.stet | The page's state |
| app.stet, views/, keys.stet | The page with its claims, the views, and the shortcuts |
| /site/layouts.css, layout.stet | Every layout by name, and the code's way to ask for one |

| Tests | What they try |
|-|-|
| app.tests, play.tests, keys.tests, views/*.tests | Playing, and what each view shows |
| address.tests, links.tests | Today's roof and midnight, and opening game links |
| saves.tests, failed_saves.tests, damage.tests | Saves that work, that fail, and that can't be read |
| tabs.tests, old_diary.tests | Tabs that share games, and what earlier versions saved |
| layout.tests, views/log.tests | What's on the screen at each size |
| helpers.tests, measuring.tests | No tests, but the steps, words and measures that they share |
| /test/real_storage.mjs | Links that load together, and damage with storage full, on Chromium's own storage |
| /test/readable_buttons.py | The buttons' contrast, in pictures of the page |
| /test/roofs_in_javascript.sh | The generator's tests, as JavaScript |

The page uses Stet's look, icons, dialogs, toasts and shortcuts. It leaves out extra/data_table, since the log's columns have to slide past each other, and must never be sorted or filtered. It leaves out tabs, since each weather is a link to its own puzzle.
