# No Vacancy, Fewer Letters

This is a word game for two, in which you burn out a neon motel sign one circuit at a time. You each have five words that hide in the sign, and the last player with a readable word wins. It's for a few minutes' play with a friend at one screen, or against the computer, on any sign that you care to write.

It's a web page with no server. It's written in Stet, whose pages are experimental, and it has been tried only in Chromium.

    stet run --watch     # serves the page at http://127.0.0.1:8080, and needs Node 22.15 or later
    stet test --scripts  # runs the tests, which need Chromium too
    stet prove           # proves the claims
    stet release         # writes the site to site/dist

## How to play

The page opens at the *front desk*. Type a sign or borrow one, choose a friend or a computer *rival*, choose one game or a match, and press Deal the words. For one game against a rival, you may also choose to be Blue instead of Pink, and the rival plays the other side.

- **Your words hide in the sign.** Read it from left to right and line by line, skipping any letters you like. Each way to spell a word is a *route*. VAN has two in NO VACANCY, since either A will do.
- **On your turn, cut one live circuit.** Every letter with its number goes dark, for both of you. Pink goes first, and nobody may pass.
- **A word is out when it has no routes left.** A player with no words left loses, even by their own cut. If both last words go together, it's a draw.

Point at a letter, or at its *breaker* below the sign, for a forecast of what that cut would cost each side, and click to make it. With a finger, tap once to look and again to cut, on any of that circuit's letters, its numbers or its breaker. With a keyboard, use Tab and Enter.

Point at a word to watch its routes and learn its weak spot, and click it to keep it on show. Undo returns to a person's last choice. Whoever loses is shown the last chance that they missed, if there was one, and Go back to the slip returns to it.

### A first game

Start the page, open this link, and play both sides.

    http://127.0.0.1:8080/?sign=STAR%20MOTEL&deal=1&rival=friend

1. As Pink, cut circuit 1, which feeds the R. The page says "Blue's turn. Pink cut circuit 1, which put out ARM, START, STAR, ART, TART and ROT."
2. As Blue, cut circuit 4, which feeds the M. The page says "Blue wins. Blue cut circuit 4, which put out SAME, MOTEL and TAME."

Blue wins because TOE is still lit. The page adds "Pink could have forced a win by cutting circuit 6 instead of 1."

### The rivals

The night clerk counts routes one cut ahead, and picks among the better cuts at random. The manager weighs your best reply too. The electrician searches to the end of the game, and counts routes to choose among cuts that end the same way.

### A match

Going first is a large advantage, so a match is four games on one sign, in which each player gets each side of two deals. All four are played. Against a rival, you are Player 1.

| Game | Deal | Pink | Blue |
|-|-|-|-|
| 1 | the match's number | Player 1 | Player 2 |
| 2 | the same | Player 2 | Player 1 |
| 3 | the next number, unless it's dealt again | Player 2 | Player 1 |
| 4 | the same as game 3 | Player 1 | Player 2 |

More wins takes the match, and a drawn game counts for neither. If wins are level, it goes to whoever had more words lit at the ends of the games that they won. If those are level too, the match is drawn.

## The fine points

### Signs

- A sign has up to 90 characters on up to five lines. Digits and `. , ' ! ? - & $ * / :` are ornaments, which are on no circuit, stay lit and take no clicks. Curly apostrophes and long dashes are straightened. Any other character that isn't A to Z, such as an accented letter, a bracket or a no-break space, is refused.
- A long line is folded to fit the board. A sign's own line breaks are dropped when they would make more than six rows.
- Words come from a list of about 2,100 everyday ones, of three to five letters. A sign that hides fewer than ten is refused, and is told which it has. It's told to be longer only if the board has room for another word.
- Borrowing a sample sets your own sign aside until you type, bring it back, dismiss the offer or reload. It's offered back whenever a sample is showing, in capitals or not, and a sample is never taken for your own. Meanwhile borrowing sets nothing else aside, even if Back has brought up another sign of yours.
- Ctrl+Z and Ctrl+Shift+Z go through only what's been typed since the page last put a sign in the box, whether by borrowing, Bring it back or Back. So they don't undo borrowing, and leave a borrowed sign and the offer as they are.

### Deals

- The letters are scattered over 16 circuits. On a sign of fewer than 16 letters, each has its own.
- The dealer tries up to 30 deals for one that Pink can win, but only by starting well. A very short or repetitive sign may leave it with a lopsided or drawn one. A very repetitive sign holds up the page for a few seconds. A match has that pause before games 1 and 3, and from game 3 on, a reload or Back has it twice.
- A deal is *poor* just when Pink can win with one cut, or perfect play ends in a draw or a win for Blue. It can still be played, but a notice beside whose turn it is says so until the first cut. If a rival opens, that's about two seconds. The notice names no circuit. It ends "Deal again, or try a more varied sign." just when Deal again is offered.
- Deal again is offered while a game is unfinished and no person has cut in it. A rival's opening cut doesn't count, and Undo or Replay this deal brings the offer back. It gives a fully lit deal with another number, which a rival who is Pink opens. It keeps the sign, the opponent, the sides and any score.
- A single game ends with Deal again and Replay this deal, which both keep your side.

### Matches

- Each game starts fully lit, with the deal that a single game of its number has, and any notice that it's poor. A rival cuts just as it would in a single game, and ignores the tie-break.
- Only games 1 and 3 can be dealt again, and the game after each then has that new deal too. In game 1 that gives the match a new number, and games 3 and 4 the next one. In game 3 the earlier games stay as they were, and the new number is never game 1's.
- Friends are called Player 1 and Player 2, while you and a rival keep your usual names. Each list keeps its side's color and place. The game's number and each player's wins are always in sight.
- Games 1 to 3 end with their result and Next game. No missed chance is shown, since it would give the deal away.
- Game 4 ends with the scorecard, which says who won and why. New match keeps the sign and the opponent, and draws a new deal.
- A scorecard's row opens its game, finished, as a single game with the same sides and its missed chance. Friends are Pink and Blue again there. Nothing done there changes the match, to which Back returns.
- Undo never reaches an earlier game. Undoing a game's end takes back its score, even from the scorecard.

### Links, reloads and Back

The address holds the game, the whole match, or the front desk's choices and the first 1,000 bytes of its sign, so a reload carries on. Share deal copies a link to the game's start with the same sides, or to the match's start with both its deals.

    ?sign=REST%20CAMP&deal=1&rival=clerk&cuts=7                    one game
    ?sign=REST%20CAMP&deal=1&rival=clerk&side=blue&cuts=7          one game, in which the person is Blue
    ?sign=REST%20CAMP&deal=1&rival=friend&play=match&cuts=7_7_     a match, at the start of game 3

- `rival` is `clerk`, `manager`, `electrician` or `friend`. Without `play=match` it's one game, and without `side=blue` the person is Pink. `side` means nothing between friends or in a match.
- `cuts` has a game's cuts in order, with dots between them. In a match, `deal` is the first deal's number, and each `_` is a press of Next game.
- `deal2`, as in `&play=match&deal2=40`, is the number of games 3 and 4 when that isn't the next one. It's ignored in a single game, or if it isn't a number or is the same as `deal`.
- An edited link stops at the first cut that the rules refuse, even one that comes after a game's end. Anything after an unfinished game, or after game 4, is dropped.
- A link with no usable `deal` opens the front desk, with its sign and choices. So does a match on deal 9223372036854775807, which has no next number.

New sign and each button that opens a game make one step, which the browser's Back undoes and Forward redoes, even after a reload. Those buttons are Deal the words, Deal again, Replay this deal, Go back to the slip, Next game, New match and a scorecard's rows. Cuts, Undo, typing, borrowing and the front desk's choices add no steps. Each screen returns as its address held it, and if it was a rival's turn, the rival then plays.

### Screens

- A button that opens a game shows the page from its top, as a link does, and a double press on it cuts nothing. Forecasts, cuts and Undo don't scroll.
- On an upright phone of 360 by 640 or larger, with any sample sign, the sentence about what was tapped is in sight along with the sign and both lists. The breakers may need scrolling, and Deal again is under them. On any screen, that button's coming and going moves nothing.
- In high contrast (forced colors), a chosen option, a word that's kept on show and Sound while it's on are filled in. A cut breaker is dashed and struck through, with its lever down. The sign keeps its own colors.

### Accepted limits

- A pen is treated as a mouse, and cuts at its first tap.
- Enter cuts the breaker that has the focus, even while the mouse shows another's forecast.
- On a phone that's on its side, the forecast may be below the screen.
- Browsers limit how often an address may change, so after some 50 quick keys it runs up to half a second behind. Back or a reload in that moment can lose a cut, as well as the last few keys. Deal the words loses none of them.
- A sign that's typed but not dealt goes with Back and then New sign. Forward, in place of New sign, is the way to it.

## What's proved

The proofs are about the rules, and not the page around them. They hold for every sign and deal, whenever the code returns an answer. It isn't proved that the code never panics, or how long it takes.

**The sign and the deal**

- A sign has the letters A to Z that were typed, in order and in capitals. Once spare spaces and blank lines are tidied away, text is accepted as a sign just when it keeps to the limits above, and is otherwise refused for a reason that's true.
- A sign is refused as too poor just when fewer than ten listed words can be read in it, and the refusal holds just those words.
- A deal has the sign's letters in reading order, on 16 circuits or one each, and five listed words a side. Each can be read on the lit sign, and none is dealt twice. Every deal is checked as it's made. That check is proved never to fail, so long as the word list has no repeated or empty word, which a test confirms.
- Every game, in a match or out of one, starts with no cuts and with the deal for its sign and number. Making cuts, taking them back or replaying them from a link never changes that deal.
- Borrowing sets aside just what was in the box, unless that's blank or a sample, or a sign is already aside. No borrowing, Back or Forward changes one that is, and bringing it back gives exactly that text.

**The game**

- A word's count is exactly the number of ordered choices of lit letters that spell it. That goes for its count now, at the start, in a forecast, and while its routes are on show.
- A word is readable just when it has a route. It survives any cut that misses one of its routes, and no later cut brings it back.
- A cut darkens its own circuit's letters and no others, and passes the turn. It's refused, and nothing changes, just when that circuit is dark or doesn't exist, or the game is over.
- A side wins just when it alone can read a word, and it's a draw just when neither can. Until then there's always a cut to make.
- A weak spot is a live circuit that carries as many of the word's routes as any other, and its figure is exactly how many cutting it would take away.
- A route that's shown is a real one, and the letters that are picked out with it are just those on any of the word's routes.
- Undo takes back the last cut that a person made and any reply, or else does nothing. In a match, a cut or Undo changes only the game on show.
- Folding a sign's lines never loses, adds or reorders a letter. In the list of things to draw, a letter is dark just when its circuit has been cut, and until then has that circuit's number. An ornament has no number, and never goes dark during a game.

**Rivals and perfect play**

- The search finds perfect play, and reads words and ends games just as the game does. A side that makes only perfect cuts gets at least the ending that it foretold, whatever the other side does.
- A rival has a cut to make just on its own turn, and the game waits for a person just on theirs. A rival's cut is legal, and depends only on the game so far and the deal's number. The electrician's is perfect, on either side.
- Before the first cut, a deal is called poor just when it is, and for the right reason. After a cut, none is.
- A missed chance is found just when a person, on their own turn, could have forced a better ending than they got, and it's the last such chance. The better cut was there to make and forces that ending, and the one that was played gave it up.

**Matches and dealing again**

- Each game starts only once the one before has ended. A match's two deals have different numbers, and by its end each player has had each side of each exactly once, in the order of the table above.
- The score is exactly what the finished games give, and no game counts twice. A match is decided just when all four games are over: by wins, then by words, and otherwise as a draw.
- A match's game that's opened on its own keeps its sign, deal, cuts and rival, and the person's side.
- Dealing again at a game's start is allowed just when the rules above offer it, so it never throws away a person's cut. It gives the game another number, and keeps the sign, the opponent, the sides and a match's finished games.

## What's only tested

- **The page is tested by playing it.** That covers whether a click, a choice or a link reaches the right rule with the right values, when each button, notice and offer shows, and that a rival's turn ignores clicks and never lands in another game. Tests play in Chromium by mouse, finger and keyboard, and against each rival. They recount the lists and the weak spots by brute force.
- **The page's sentences are compared with examples,** including the players' names and a forecast's total for a whole side.
- **A few parts of the rules have tests and no proof.** These are that ornaments and breaks stay where they were typed, that a character such as é is refused and not dropped, which texts count as samples, and that each of a word's routes gets its turn on show.
- **The computer's judgment is tried on examples.** The rivals' weighing of routes is compared with writing every route out on small games, and the dealer has to find a close game on each sample sign. No sign is known on which it settles for a win for Blue, so that notice is tested without the page.
- **Links, reloads, Back, Forward and Ctrl+Z are tested step by step.** Random walks also check that each screen returns as it was left, and that a set-aside sign is still offered.
- **The picture is tested by its layout and its pixels.** Tests check where letters and numbers go, which are lit, and what a click on each picks. They read whether a number has one digit or two, but not which digits.
- **Fit is tested on emulated screens,** from 320 pixels wide and with counts of up to seven digits. High contrast is emulated too, in light and dark. No real phone or contrast theme has been tried.

No test listens to the sound.

## The code

The code has its own names for some things on the page.

| In the code | On the page |
|-|-|
| `Series` | a match, since `match` is a keyword |
| `seed` and `second_seed` | a deal's number, and that of games 3 and 4 |
| spelling | a route |
| `Tube` and `Socket` | a letter that's lit or dark, and a letter with its circuit |
| draft and `Terms` | the front desk's sign, and the choices there |
| `Slip` and `Flaw` | a missed chance, and what makes a deal poor |
| `Trace` | a word whose routes are on show |
| `redeal_current_game` | Deal again at a game's start |
| `start_new_contest` | Deal again at a game's end, and New match |

A `Game` is only a deal and the cuts so far, and knows nothing of who is playing. A `Round` is one `Game` with what it was set up from: the sign, the seed, any rival and Player 1's side. A `Contest` is all that's being played, which is either a single `Round` or a `Series` of up to four.

| In site/src | What it has |
|-|-|
| rules/ | This is the game, with no vars or views. Start with spelling.stet and game.stet. names.stet says what a side is called, commentary.stet has most of the sentences, and link.stet has a link's form. perfect_play.stet defines what the solver has to find, and the files that end in _proof hold lemmas. |
| picture/ | These files shape the tubes, lay out the sign and paint the three canvases. |
| draft, play, tracing, address, sound | These hold the page's state. |
| app, stage, front_desk, word_list, fuse_box, scoreboard, scorecard, house_rules | These are its views. |
| page_tests/ | These tests open the page, with a file for each behavior, and their shared steps in helpers.tests. A test of whether something fits a screen goes in screen_fit.tests, whatever it shows. |

A rule's tests are beside it. test/high_contrast.mjs is a script, since Stet's page tests can't turn that mode on.

A link gives a deal only by its sign and seed, so changing words.txt or the dealer changes the deal that an old link opens.

The page uses Stet's look, dialog, toasts and icons, and extra/data_table for the scorecard. The word lists don't use that, since each is five buttons in a fixed order with nothing to sort or filter. It leaves out extra/undo, since a game is already its list of cuts, and Undo has to work after a reload. It leaves out tooltips, since a forecast has to show for a finger too, without covering the sign, and shortcuts, since it has no keys of its own.
