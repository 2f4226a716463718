# Reviews

## 2027-01-09, at 8c6c58a

One bug was found. The built page was played in Chromium, by mouse, finger and keyboard.

### Bug: a sign that was set aside is lost after Back and New sign

On a freshly opened page:

1. Type `Aunt Mabel Roadside Cabins`, and press Borrow a sign. Starlite shows, with "Your own sign was set aside. Bring it back".
2. Press Deal the words, New sign, and Borrow a sign. Desert Rose shows, with the same offer.
3. Press the browser's Back, which returns to the Starlite game, and then New sign.
4. Press Borrow a sign, and then Bring it back.

**The right answer.** Step 3 offers Aunt Mabel's sign, and step 4 brings it back. README.md says that your own sign is offered back "whenever a borrowed one is showing, until you type, dismiss the offer or reload", and none of those happened.

**What it did.** Step 3 shows Starlite, in capitals, with no offer. Step 4 says "Your own sign was set aside", but brings back `STARLITE MOTEL…`. Aunt Mabel's sign is gone, and no step of Back has it.

It's lost in the same way after a game on a sign of one's own. Type `Bates motel vacancy`, deal, press New sign, type Aunt Mabel's sign and borrow. Then Back, New sign, Borrow a sign and Bring it back give `BATES MOTEL VACANCY`.

### For the owner to decide

Each was seen, and each may be what's wanted.

- **Games 2 and 4 can advise a button that isn't there.** This is README.md's open question. Start a match between friends on `MOTEL ` written 15 times, with deal 1, cut 1 to 14 in order, and press Next game. The notice says "Deal again, or try a more varied sign", and there's no Deal again. The ticket names no exception for those games.
- **"Try a longer sign" can be the wrong advice.** `TEA ` written 20 times and then `REST CAMP` has 89 of the 90 characters, and its deal 1 says "Pink can win with one cut. Try a longer sign." README.md expects that only of a very short sign. `Sunset Motel no vacancy` says it on deal 48 alone of its first 60, so Deal again is all that it needs.
- **The address's half second of lag can lose a cut too.** README.md speaks only of keys. Type an 81-character sign at about ten keys a second, deal, cut a second later, and reload a quarter of a second after that. The cut is gone. After faster typing, Back lost one as well. It didn't happen at five keys a second, or ten seconds after dealing.
- **A phone on its side hides the forecast.** README.md promises only upright phones of 360 by 640 or larger. At 844 by 390, 640 by 360 and 360 by 560, a tap on Starlite's sign leaves the forecast, with its "Tap it again to cut", below the screen.
- **A sign that's typed but not dealt goes with Back and New sign.** From a game, press New sign, type a sign, go Back, and press New sign again. The desk has the game's sign, and what was typed can't be reached. Forward, in place of New sign, is the way to it.

### What else was tried, with no bug found

- 45 whole matches, between friends and against the electrician, some with game 3 dealt again. A separately written solver agreed with every decision, poor deal's notice, missed chance and electrician's cut.
- About 2,400 random steps between friends, with Undo, Deal again, Back, Forward and reloads. Counts, forecasts and endings were recounted from the lit letters.
- Deal again and Back just before a rival's cut was due, and Back during the dealing pause. No cut landed in the wrong deal.
- Double clicks and extra taps on a game's last cut, and a held Enter.
- About 7,000 forecasts on the sample signs, on four sizes of upright phone. Each was in sight.
- Blank, poor, overlong and oddly spelled signs, edited links, and deal numbers at both ends of their range.
- 14 deals each of 11 long and repetitive signs. The slowest page took under two seconds to load, and none was a win for Blue.

Nobody listened to the sound, and no other browser was tried.

## 2027-01-09, a second look, at f004e50

Three more bugs were found, in the built page in Chromium. The code hasn't changed since the review above, so its bug stands too.

### Bug 1: Ctrl+Z after Borrow a sign throws away the sign that was set aside

On a freshly opened page:

1. Select the text under Your sign, and type `Aunt Mabel Roadside Cabins` over it.
2. Press Borrow a sign. Starlite shows, with "Your own sign was set aside. Bring it back".
3. Press Ctrl+Z, to take that back. It makes no difference whether you click in the box first.

**The right answer.** Aunt Mabel's sign comes back, or else stays on offer. README.md says that it's offered "whenever a borrowed one is showing, until you type, dismiss the offer or reload". The borrowed sign is still showing, and not a character of it has changed.

**What it did.** The offer goes, and Starlite stays. A second Ctrl+Z puts Starlite in the box twice, and says "That's 152 characters". Only Ctrl+Shift+Z finds the lost words again, stuck on the end of the sample as `…Truckers welcomeAAunt Mabel Roadside Cabins`. With no borrowing, Ctrl+Z and Ctrl+Shift+Z work as they should.

### Bug 2: on a small phone, a game opens with the sign's first line off the screen

At 360 by 640, with a finger, open the page, scroll down to Deal the words, and tap it. The button can't be reached without scrolling.

**The right answer.** The game opens with the whole sign in sight, as it does from a link. README.md says that on such a phone, with any sample sign, a tap's sentence "is in sight along with the sign and both lists".

**What it did.** The game opens 139 pixels down the page, and stays there through taps until the player scrolls up. STARLITE MOTEL and its numbers are off the top, with Undo and Rules, so the sign seems to begin at HEATED POOL. A word that needs the first line seems not to be in the sign at all. It opens as far down on all six samples. Starlite's first line is lost at 375 by 667 and 390 by 664 too, and not at 360 by 780 or 390 by 844.

### Bug 3: in high contrast, Sound is invisible, and choices and cut breakers aren't marked

Turn on forced colors, which is what a Windows contrast theme does. It was emulated here, in both light and dark, at 1280 by 800. Choose Electrician and A match at the front desk. Then open Starlite's deal 7 between friends, with `cuts=5.16`.

**The right answer.** Every button can be seen, the chosen options look chosen, and a cut breaker looks different from a live one. No document names this mode, but a player who needs it can't see what they chose, or how to stop the buzz.

**What it did.** While sound is on, there's a blank where the Sound button should be. All four opponents look alike, and so do One game and A match. Breakers 5 and 16 look just like the live ones, though the sign shows their letters dark.

### For the owner to decide

- **A pen cuts at its first tap.** At 768 by 1024, one tap of an emulated pen on Starlite's breaker 16 cuts it. A pen that can't hover would never show a forecast. README.md promises two taps only to a finger.
- **Enter can cut a circuit other than the one that's forecast.** In Starlite's deal 7, put the focus on breaker 5, move the mouse onto breaker 16, and press Enter. The forecast is for 16, and 5 is cut.

### What else was tried, with no bug found

- The sound's level, measured and not heard: quiet at the front desk, fading with a cut, and silent when it's turned off. Its setting after a reload, and with storage that's blocked or holds junk.
- A whole match by keyboard, following the focus. The Rules open during a rival's turn, and extra taps during one.
- Leaving for another page during a rival's turn and coming back, by one step and by three.
- Editing the middle of a sign, an input method, a paste of 180,000 characters, and signs such as `..`, `#x` and `a+b %41` through a reload. Deal numbers around 2^32 and 2^53.
- Signs that fold to six and seven rows, rows of ornaments alone, a larger default font, and short laptop screens. The canvas had the same pixels after Undo, resizing and Back.
- Whether Deal again moves the breakers: beside long notices at 993 to 1,100 pixels wide, and at every first cut of Starlite's deal 7 at 360 by 640.

No real phone, pen or screen reader was used, and no other browser.
