# No Vacancy, Fewer Letters

Two players burn out a neon motel sign, one circuit at a time. Each has five words that hide in it, letters in order, and the last player with a readable word wins.

It's a web page written in Stet, whose pages are experimental. It has been tried only in Chromium.

    stet run --watch     # serves it at http://127.0.0.1:8080
    stet test --scripts  # needs Node 22.15 or later, and Chromium
    stet release         # writes the site to site/dist

## How to play

1. Type a sign or borrow one, choose a friend or one of three computer rivals, choose one game or a match, and deal. For one game against a rival, you may choose to be Blue.
2. Point at a letter or its breaker to see what cutting that circuit would cost each side, and click to cut it. With a finger, tap once to look, and again to cut, on any of that circuit's letters, its numbers or its breaker. With a keyboard, use Tab and Enter.
3. Point at a word to watch its *routes*, which are the ways to spell it, and to learn its weak spot. Click it to keep it on show.

On an upright phone of 360 by 640 or larger, with any sample sign, the sentence about what was tapped is in sight along with the sign and both lists. Reaching the breakers may need scrolling. Any button that opens a game shows the page from its top, as a link does, and a double press on it cuts nothing. That includes Go back to the slip and a scorecard's rows. Forecasts, cuts and Undo don't scroll.

In high contrast (forced colors), a chosen option, a word that's kept on show and Sound while it's on are filled in. A cut breaker is dashed and struck through, with its lever down. The sign keeps its own colors.

Whoever loses is shown the last chance that they missed, if there was one, and can go back to it. The address holds the game, the whole match, or the first 1,000 bytes of a sign that's being written, so a reload carries on. **Share deal** copies a link to the match's start, or to the game's start with the same sides. Deal again and Replay this deal keep your side.

New sign, Deal the words, Deal again, Replay this deal, Go back to the slip, Next game, New match and opening a scorecard's row are each one step, which the browser's Back undoes and Forward redoes, even after a reload. A game returns as it was left, and if it was a rival's turn, the rival then plays. The front desk returns with its choices and those 1,000 bytes. Cuts, Undo, typing, borrowing and the front desk's choices add no steps. Browsers limit how often an address may change, so after some 50 quick keys it runs up to half a second behind. Back or a reload in that moment loses the last few keys, but Deal the words doesn't.

Borrowing a sign sets your own aside until you type, bring it back, dismiss the offer or reload. It's offered back whenever a sample is showing, in capitals or not. Meanwhile borrowing sets nothing else aside, even if Back has brought up another sign of yours. A sample is never taken for your own sign.

Ctrl+Z doesn't undo borrowing, and leaves the box and the offer as they are. It and Ctrl+Shift+Z go through only what's been typed since the page last put a sign in the box, whether by borrowing, Bring it back or Back.

These limits are known, and accepted:

- A pen is treated as a mouse, and cuts at its first tap.
- Enter cuts the breaker that has the focus, even while the mouse shows another's forecast.
- On a phone that's on its side, the forecast may be below the screen.
- After very fast typing, the address's lag can lose a cut, as well as keys.
- A sign that's typed but not dealt goes with Back and then New sign. Forward, in place of New sign, is the way to it.

## The rules

- A sign has up to 90 characters on up to five lines. It's read from left to right, and on from each line to the next. Digits and `. , ' ! ? - & $ * / :` are ornaments, which are on no circuit, stay lit and take no clicks. Curly apostrophes and long dashes are straightened. Any other character, such as an accented letter, a bracket or a no-break space, is refused.
- A long line is folded to fit the board. A sign's own line breaks are dropped when they would make more than six rows.
- Words come from a list of about 2,100 everyday ones, of three to five letters. A sign that hides fewer than ten is refused, and is told which it has. It's told to be longer only if the board has room for another word.
- The letters are scattered over 16 circuits. On a sign of fewer than 16 letters, each has its own.
- Pink goes first, and a rival plays the side that the person doesn't. A turn cuts one live circuit, and nobody may pass.
- A word is out only when no ordered choice of lit letters spells it. A player with no words left loses, even by their own cut. If both last words go together, it's a draw.
- The dealer tries up to 30 deals for one that Pink can win, but only by starting well. On a very short sign that win may take just one cut. On a repetitive one it may have to settle for a lopsided deal, or a drawn one, and dealing a very repetitive sign holds up the page for a few seconds. A match has that pause before games 1 and 3, and from game 3 on, a reload or Back has it twice.
- A poor deal says so until its first cut, in a notice beside whose turn it is. A deal is poor just when Pink has a first cut that wins on the spot, or perfect play ends in a draw or a win for Blue. If a rival opens, that cut comes after about two seconds. The notice names no circuit, and the deal can still be played. It ends "Deal again, or try a more varied sign." where Deal again is offered, and gives no advice in games 2 and 4 of a match.
- **Deal again** is offered at a game's start: while it's unfinished and no person has cut in it. A rival's opening cut doesn't count, and Undo or Replay this deal brings the offer back. It gives the game a fully lit deal with another number, and keeps the sign, the opponent, the sides and any score. A rival who is Pink opens the new deal. Its coming and going moves nothing, and on a phone it's under the breakers. A single game offers it at its end too.
- The night clerk counts routes one cut ahead, and picks among the better cuts at random. The manager weighs your best reply too. The electrician searches to the end of the game, and counts routes to choose among cuts that end the same way.

## A match

Going first is a large advantage, so a match is four games on one sign, in which the players change sides. All four are played.

| Game | Deal | Pink | Blue |
|-|-|-|-|
| 1 | the match's number | Player 1 | Player 2 |
| 2 | the same | Player 2 | Player 1 |
| 3 | the next number, unless it's dealt again | Player 2 | Player 1 |
| 4 | the same as game 3 | Player 1 | Player 2 |

- Each game starts fully lit, and is the deal that a single game with that number has. A poor deal has its notice at the start of both its games.
- Games 1 and 3 can be dealt again at their start, and the game after each then has that new deal too. In game 1 that gives the match a new number, and games 3 and 4 the next one. In game 3 the earlier games stay as they were, and the new number is never game 1's. Games 2 and 4 can't be dealt again, so that each player always gets each side of each deal.
- Friends are called Player 1 and Player 2, and each list keeps its side's color and place. Against a rival, the person is Player 1, and the two keep their usual names. A rival cuts just as it would in a single game, and ignores the tie-break.
- More wins takes the match, and a drawn game counts for neither. If wins are level, it goes to whoever had more words lit at the ends of the games that they won. If those are level too, the match is drawn. The game's number and each player's wins are always in sight.
- Games 1 to 3 end with their result and Next game. No missed chance is shown, since it would give the deal away.
- Game 4 ends with the scorecard, which says who won and why. A row opens its game, finished, as a single game with the same sides and its missed chance. Friends are Pink and Blue again there, and nothing done there changes the match, to which Back returns. New match keeps the sign and opponent, and draws a new deal.
- Undo returns to a person's last choice in the game on show, and never reaches an earlier game. Undoing a game's end takes back its score, even from the scorecard.

## Links

    ?sign=REST%20CAMP&deal=1&rival=clerk&cuts=7                    one game
    ?sign=REST%20CAMP&deal=1&rival=clerk&side=blue&cuts=7          one game, in which the person is Blue
    ?sign=REST%20CAMP&deal=1&rival=friend&play=match&cuts=7_7_     a match, at the start of game 3

- `rival` is `clerk`, `manager`, `electrician` or `friend`. Without `side=blue` the person is Pink, and without `play=match` it's one game. `side` means nothing between friends or in a match.
- `cuts` has a game's cuts in order, with dots between them. In a match, `deal` is the first deal's number, and each `_` is a press of Next game.
- `deal2`, as in `&play=match&deal2=40`, is the number of games 3 and 4 when that isn't the next one. Share deal keeps it, so a shared match has both deals. It's ignored in a single game, or if it isn't a number or is the same as `deal`.
- An edited link stops at the first cut that the rules refuse, even one that comes after a game's end. Anything after an unfinished game, or after game 4, is dropped.
- A link with no usable `deal` opens the front desk, with its sign and choices. So does a match on deal 9223372036854775807, which has no next number.

## What's proved

These hold for every sign and deal, whenever the code returns an answer. It isn't proved that the code never panics, or how long it takes.

The proofs are about the rules, and not the page around them. It's only tested that a click, a choice at the front desk or a link reaches the right rule with the right values, and that the page words and shows the answer correctly.

**The sign and the deal**

- **A sign has the letters A to Z that were typed,** in order and in capitals. What becomes of anything else is only tested: that ornaments and the breaks between words and lines stay in place, and that a character such as é is refused, and not dropped.
- **A sign fits the board.** Once spare spaces and blank lines are tidied away, it has one to five lines and at most 90 characters, all of them letters, ornaments or single spaces. Tidied text that doesn't fit is refused, for a reason that's true, and text that fits is accepted as a sign.
- **A sign is refused as too poor just when fewer than ten listed words can be read in its letters,** and the refusal names just those words.
- **A deal has the sign's letters in reading order,** on 16 circuits, or one each if there are fewer letters. Each side gets five words from the list, no word is dealt twice, and each can be read on the lit sign. Every deal is checked as it's made. That check is proved never to fail, so long as the word list has no repeated or empty word, which a test confirms.
- **A game starts with the deal for its sign and number.** Making cuts, taking them back or replaying them from a link never changes its sign, wiring or words.

**The game**

- **Counts are exact.** A word's count is the number of different ordered choices of lit letters that spell it. That goes for its count now, at the start, in a forecast, and while its routes are on show. A forecast's total for a whole side is only tested.
- **A word is readable if, and only if, such a choice exists.** It survives any cut that misses one of its routes, and no later cut brings it back.
- **A cut darkens its own circuit's letters and no others,** and passes the turn. It's refused, and nothing changes, just when that circuit is dark or doesn't exist, or the game is over.
- **The ending is right.** The game goes on while both sides can read a word. A side wins just when it alone can, and it's a draw just when neither can. An unfinished game always has a cut to make.
- **A weak spot is a live circuit that carries as many of the word's routes as any other.** Its figure is exactly how many routes have a letter on it, which is how many cutting it would take away.
- **A route that's shown for a word is a real one,** and the letters that are picked out with it are just those on any of the word's routes. That each route gets its turn is only tested.

**Perfect play**

- **The search finds perfect play,** on up to 16 circuits. It reads words and ends games just as the game does. A side that makes only perfect cuts gets at least the ending that the search foretold, whatever the other side does.
- **The electrician makes only perfect cuts,** and every rival's cut is a legal one.
- **Before the first cut, a deal is called poor just when it is, and for the right reason:** Pink can win with one cut, or perfect play ends in a draw or a win for Blue. After a cut, none is called poor.
- **The missed chance is real, and is the last.** One is found just when a person, on their own turn, could have forced a better ending than they got. The better cut was there to make and forces that ending, and the one that was played gave it up.

**Sides and the match**

- **In a finished match, each player has had each side of each deal exactly once,** in the order of the table above. Each game starts with no cuts, only once the one before has ended, and with the deal that a single game of its number has.
- **A cut or Undo changes only the cuts of the game on show.** Undo takes back the last cut that a person made, and any reply to it. If no person has cut, it does nothing.
- **The score is exactly what the finished games give.** A player's wins are the games in which their side won, and their words are those that side could still read at those games' ends. The two players' wins add up to the number of games that have a winner.
- **A match is decided just when all four games are over:** by wins, then by words, and otherwise as a draw.
- **A rival has a cut to make just on its own turn, and the game waits for a person just on theirs.** Its choice depends only on the game so far and the deal's number, in a match or out of one, and the electrician's is perfect on either side. That the page ignores a person's clicks on a rival's turn is only tested.
- **A game that's opened from the scorecard keeps its sign, deal, cuts and rival, and the person's side.** That each row opens its own game is only tested.

**Dealing again at the start**

- **It's allowed just while the game is unfinished and no person has cut in it,** and isn't game 2 or 4 of a match. The press is ignored at any other time, so it never throws away a person's cut. That the button shows just then is only tested.
- **It gives the game on show the deal that a single game of another number has,** with no cuts. The sign, the opponent, the sides and a match's finished games, which are all that score, stay as they were. A match's two deals never have the same number. That a rival drops the cut it was aiming at the old deal is only tested.

**A sign that's set aside**

- **Borrowing sets aside just what was in the box,** unless that's blank or a sample, or a sign is already aside. No borrowing, Back or Forward changes one that is, and bringing it back gives exactly that text.
- **A sample is never set aside.** Telling which texts are samples is only tested, and so is when the offer shows.

**The picture**

What's proved is the list of things to draw. Where they go on the board, and that the canvas shows them, are only tested.

- **Folding a sign's lines never loses, adds or reorders a letter.**
- **A letter is to be drawn dark just when its circuit has been cut,** and until then has that circuit's number. An ornament has no number, and never goes dark during a game.

## What's only tested

- Where letters and numbers go, and what a click lands on. On generated signs, every corner of a letter and of its number picks that letter, and an ornament picks none. In Chromium, on a folded sign, an ornamented one and a crowded one, pointing at each letter and each number picks its circuit, and a click on the last number cuts that circuit. Those tests read from the pixels whether a number has one digit or two, but not which digits.
- How the rivals weigh routes, which is compared with writing every route out on small games. That the dealer finds a close game, which is tried on the sample signs.
- The wording of refusals, commentary and advice, and the figures that forecasts add up.
- That a poor deal's notice shows after a link, a deal, Undo, Replay or Back, and has advice just when Deal again is offered. The page's tests have one-cut and drawn deals. No sign is known on which the dealer settles for a win for Blue, so that notice is tested on small games without the page.
- That the page passes the rules the right values, and shows their answers. Tests play it in Chromium by mouse, finger and keyboard, and against each rival. They recount both lists after each cut of a game, and the weak spots, by brute force, and read the canvas's pixels to see which letters are lit.
- A match's names, its scoreboard and scorecard, that no missed chance shows during it, and that the front desk's choices start the right kind of game.
- That a match's link brings it back at any point, where an edited one stops, and that a link with no `side` or `play` is still one game with the person as Pink.
- That Deal again covers nothing and moves nothing, on six sizes of screen, and that a match's link keeps a second deal that was dealt again.
- The Undo button, links and reloads, and that a typed sign outlasts a reload or a borrowed one. Random walks type, borrow, deal, go Back and Forward and reload, and check the offer at each move.
- That Ctrl+Z and Ctrl+Shift+Z never run two signs together or end the offer of yours.
- That Back and Forward find each screen as it was left, and that a rival's cuts are its own choices for that game. Tests press each kind of button that makes a step, and take random walks with reloads.
- That counts of up to seven digits, and each breaker's letters, fit screens from 320 pixels wide.
- That a game opens with its whole sign in sight: on each sample sign at three sizes of phone, and from each button by finger, mouse and keyboard.
- That a tap's whole sentence is in sight, and covers and moves nothing, on each sample sign at five sizes of phone, in one game and in a match. That the score stays in sight as the page scrolls. That two taps cut, for each pair of places that they can land on.
- That in high contrast, light and dark, each screen's text and icons can be made out, and that Sound, options, breakers, words and gauges show their state. Stet's page tests can't turn that mode on, so test/high_contrast.mjs has Chromium emulate it at 1280 by 800, and reads the pixels. No real contrast theme has been tried.

No test listens to the sound.

## The code

| In site/src | What it has |
|-|-|
| rules/ | The game, with no vars or views. Start with spelling.stet and game.stet. series.stet and score.stet have the match, and wording.stet the sign that's set aside. perfect_play.stet defines what the solver has to find, and the files that end in _proof hold lemmas |
| picture/ | The tubes' shapes, the layout, and the painting of the three canvases |
| draft, play, tracing, address, sound | The page's state |
| app, stage, front_desk, word_list, fuse_box, scoreboard, scorecard, house_rules | Its views |

A link gives a deal only by its sign and seed, so changing words.txt or the dealer changes the deal that an old link opens.

The page uses Stet's look, dialog, toasts and icons, and extra/data_table for the scorecard. The word lists don't use that, since each is five buttons in a fixed order with nothing to sort or filter. It leaves out extra/undo, since a game is already its list of cuts, and Undo has to work after a reload. It leaves out tooltips, since a forecast has to show for a finger too, without covering the sign, and shortcuts, since it has no keys of its own.
