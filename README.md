# No Vacancy, Fewer Letters

Two players burn out a neon motel sign, one circuit at a time. Each has five words that hide in it, letters in order, and the last player with a readable word wins.

It's a web page written in Stet, whose pages are experimental. It has been tried only in Chromium.

    stet run --watch    # serves it at http://127.0.0.1:8080
    stet test           # needs Node 22.15 or later, and Chromium
    stet release        # writes the site to site/dist

## How to play

1. Type a sign or borrow one, choose a friend or one of three computer rivals, and deal.
2. Point at a letter or its breaker to see what cutting that circuit would cost each side, and click to cut it. With a finger, tap once to look and again to cut. With a keyboard, use Tab and Enter.
3. Point at a word to watch its *routes*, which are the ways to spell it, and to learn its weak spot. Click it to keep it on show.

Whoever loses is shown the last chance that they missed, if there was one, and can go back to it. The address holds the game, so a reload carries on. **Share deal** copies a link to its start.

## The rules

- A sign has up to 90 characters on up to five lines. It's read from left to right, and on from each line to the next. Digits and punctuation are ornaments, which are on no circuit and stay lit. Any other character, such as an accented letter, is refused.
- Words come from a list of about 2,100 everyday ones, of three to five letters. A sign that hides fewer than ten is refused, and is told which it has.
- The letters are scattered over 16 circuits. On a sign of fewer than 16 letters, each has its own.
- Pink goes first, and a rival plays Blue. A turn cuts one live circuit, and nobody may pass.
- A word is out only when no ordered choice of lit letters spells it. A player with no words left loses, even by their own cut. If both last words go together, it's a draw.
- The dealer tries up to 30 deals for one that Pink can win, but only by starting well. On a short or repetitive sign it may have to settle for a lopsided one.
- The night clerk counts routes one cut ahead, and picks among the better cuts at random. The manager weighs your best reply too. The electrician searches to the end of the game, and counts routes to choose among cuts that end the same way.

## What's proved

These hold for every sign and deal, whenever the code returns an answer.

- **Counts are exact.** A word's count is the number of different ordered choices of lit letters that spell it. So is the count that's foretold for after a cut.
- **A word is readable if, and only if, such a choice exists.** It survives any cut that misses one of its routes, and no later cut brings it back.
- **A cut darkens its own circuit's letters and no others,** and passes the turn. It's refused, and nothing changes, just when that circuit is dark or doesn't exist, or the game is over.
- **The ending is right.** The game goes on while both sides can read a word. A side wins just when it alone can, and it's a draw just when neither can. An unfinished game always has a cut to make.
- **A sign is refused as too poor just when fewer than ten listed words can be read in its letters.** Getting those letters from what was typed is only tested.

Every deal is also checked as it's made: the lists are equally long, no word is dealt twice, each word can be read on the lit sign, and each circuit feeds a letter. It's proved that no game starts without that. That the dealer always passes the check, with five words a side, is only tested.

## What's only tested

- The search for perfect play, which the dealer, the electrician and the missed chance rely on. It's compared with playing out every game on small signs.
- The rivals' choices, the routes and weak spots that are traced, and the wording of refusals and commentary.
- All that the page shows. Tests play it in Chromium by mouse, finger and keyboard. They recount both lists by brute force after each cut of a game, and read the canvas's pixels to see which letters are lit.
- Undo, links, reloads, and fitting the lettering to the board and the page to a phone.

No test listens to the sound, or reads the circuit numbers off the canvas.

## The code

| In site/src | What it has |
|-|-|
| rules/ | The game, with no vars or views. Start with spelling.stet and game.stet |
| picture/ | The tubes' shapes, the layout, and the painting of the three canvases |
| draft, play, tracing, address, sound | The page's state |
| app, stage, front_desk, word_list, fuse_box, house_rules | Its views |

A link holds only a sign and a seed, so changing words.txt or the dealer changes the deal that an old link opens.

The page uses Stet's look, dialog, toasts and icons. It leaves out extra/data_table, since a list is five buttons in a fixed order with nothing to sort or filter. It leaves out extra/undo, since a game is already its list of cuts, and Undo has to work after a reload. It leaves out tooltips, since a forecast has to show for a finger too, without covering the sign, and shortcuts, since it has no keys of its own.
