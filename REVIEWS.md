# Reviews

## 2027-01-09, at 8c6c58a

One bug was found. The built page was played in Chromium, by mouse, finger and keyboard.

### Bug: a sign that was set aside is lost after Back and New sign

On a freshly opened page:

1. Type `Aunt Mabel Roadside Cabins`, and press Borrow a sign. Starlite shows, with "Your own sign was set aside. Bring it back".
2. Press Deal the words, New sign, and Borrow a sign. Desert Rose shows, with the same offer.
3. Press the browser's Back, which returns to the Starlite game, and then New sign.
4. Press Borrow a sign, and then Bring it back.

**The right answer.** Step 3 offers Aunt Mabel's sign, and step 4 brings it back. README.md says that your own sign is offered back "whenever a borrowed one is showing, until you type, dismiss the offer or reload", and none of those happened.

**What it did.** Step 3 shows Starlite, in capitals, with no offer. Step 4 says "Your own sign was set aside", but brings back `STARLITE MOTEL…`. Aunt Mabel's sign is gone, and no step of Back has it.

It's lost in the same way after a game on a sign of one's own. Type `Bates motel vacancy`, deal, press New sign, type Aunt Mabel's sign and borrow. Then Back, New sign, Borrow a sign and Bring it back give `BATES MOTEL VACANCY`.

### For the owner to decide

Each was seen, and each may be what's wanted.

- **Games 2 and 4 can advise a button that isn't there.** This is README.md's open question. Start a match between friends on `MOTEL ` written 15 times, with deal 1, cut 1 to 14 in order, and press Next game. The notice says "Deal again, or try a more varied sign", and there's no Deal again. The ticket names no exception for those games.
- **"Try a longer sign" can be the wrong advice.** `TEA ` written 20 times and then `REST CAMP` has 89 of the 90 characters, and its deal 1 says "Pink can win with one cut. Try a longer sign." README.md expects that only of a very short sign. `Sunset Motel no vacancy` says it on deal 48 alone of its first 60, so Deal again is all that it needs.
- **The address's half second of lag can lose a cut too.** README.md speaks only of keys. Type an 81-character sign at about ten keys a second, deal, cut a second later, and reload a quarter of a second after that. The cut is gone. After faster typing, Back lost one as well. It didn't happen at five keys a second, or ten seconds after dealing.
- **A phone on its side hides the forecast.** README.md promises only upright phones of 360 by 640 or larger. At 844 by 390, 640 by 360 and 360 by 560, a tap on Starlite's sign leaves the forecast, with its "Tap it again to cut", below the screen.
- **A sign that's typed but not dealt goes with Back and New sign.** From a game, press New sign, type a sign, go Back, and press New sign again. The desk has the game's sign, and what was typed can't be reached. Forward, in place of New sign, is the way to it.

### What else was tried, with no bug found

- 45 whole matches, between friends and against the electrician, some with game 3 dealt again. A separately written solver agreed with every decision, poor deal's notice, missed chance and electrician's cut.
- About 2,400 random steps between friends, with Undo, Deal again, Back, Forward and reloads. Counts, forecasts and endings were recounted from the lit letters.
- Deal again and Back just before a rival's cut was due, and Back during the dealing pause. No cut landed in the wrong deal.
- Double clicks and extra taps on a game's last cut, and a held Enter.
- About 7,000 forecasts on the sample signs, on four sizes of upright phone. Each was in sight.
- Blank, poor, overlong and oddly spelled signs, edited links, and deal numbers at both ends of their range.
- 14 deals each of 11 long and repetitive signs. The slowest page took under two seconds to load, and none was a win for Blue.

Nobody listened to the sound, and no other browser was tried.
