# Better, Worse, Hold It

A coffee-break puzzle. You're on the roof with an aerial, and Gran, Dad and Pip are downstairs, each watching a different channel. After every turn they shout better, worse or same, but each is a fixed, unknown number of turns behind. Untangle the delays, locate the transmitters, and bolt the aerial where everyone has a picture. Then see what was on their screens all along.

It's a web page of HTML and SVG, written in Stet. Stet's pages are experimental, and this one has been tried only in Chromium.

    stet run --watch    # serves the page, and needs Node 22.15 or later
    stet test           # runs the tests, some of them in Chromium
    stet prove          # proves the claims
    stet release        # writes the site to site/dist

## How to play

1. Drag the aerial to aim it, and press **Turn**. Or press **Hold it**, which puts a "Same" in everyone's shouts, sooner or later.
2. Guess a delay with **+** and **−** in the log. That relative's shouts slide up beside your moves, and their ring lights up wherever their transmitter could be.
3. Press a ring to pin a transmitter. With three pins, the dial turns gold where everyone would have a picture.
4. Turn there, and **Bolt it**.

The keys are ← and → to aim, T to turn, H to hold and B to bolt.

There's a star each for three pictures, for getting them before the shows start, for the three delays and for the three exact pins. You can play on after the shows have started.

| Weather | Turns behind | Winning headings, of 24 | Turns before the shows |
|-|-|-|-|
| Calm | 1 to 3 | 3 | 16 |
| Breezy | 1 to 4 | 2 | 14 |
| Gale | 1 to 5 | 1 | 13 |

The first shouts are about the turns before you climbed up, when only the wind moved the aerial. Those moves are in the log too. Whatever a relative hadn't got round to when you bolt it is marked "unsaid".

There are 9,999 roofs in each weather. The page opens on today's, and an address such as `?weather=gale&roof=12` names any other. Each game is saved in the browser, and a bolted roof stays bolted.

## The rules that it keeps

These are proved, for the code in site/src/rules.

- **Every shout is truthful.** It compares two consecutive positions, exactly that relative's delay ago. It's "better" just when the later one is nearer their transmitter, and "worse" just when it's further. No turn changes a delay.
- **Every neighborhood can be won.** None can exist unless some heading gives all three channels a watchable picture. The generator keeps that rule by checking each one that it draws, and drawing again.
- **No shout is dropped.** Every turn has three shouts in the log. No later turn, note or bolt removes or changes one.
- **The delays and bearings stay secret until the aerial is bolted.** Before then, the page is given only the moves, the shouts and each channel's reach. Two games that agree on those give it exactly the same.
- **The right delay never misleads.** The bearings worked out for it always include the real transmitter's.
- **A win is real.** The first star is earned just when the aerial is bolted within reach of all three transmitters. After that, no turn or guess is recorded.

These are only tested.

- The generator finishes, with the promised number of winning headings and a start that isn't one of them. That's tried on all 29,997 puzzles.
- There's enough time. On the first 100 roofs in each weather, a simple program that sees only the shouts always finds every delay and transmitter, and on at least 90 it does so in time.
- Wrong delays are ruled out, the gold follows the pins, and the other three stars are given fairly.
- Games survive a reload and are shared between tabs.
- The page draws what the rules say, and its controls do what they say. Page tests read back the log, the dial, the verdict and the screens, and compare them with a game worked out by hand.

## The code

| In site/src | What it has |
|-|-|
| rules/ | The game, as plain types and functions with their claims |
| play.stet, replay.stet, address.stet | The page's state |
| app.stet, keys.stet, views/ | The views, each with its style sheet, and the shortcuts |

A save or a link names a roof only by its number, so a change to what the generator draws would change every saved game.

The page uses Stet's look, icons, dialogs, toasts and shortcuts. It leaves out extra/data_table, since the log's columns have to slide past each other, and must never be sorted or filtered. It leaves out tabs, since each weather is a link to its own puzzle.
