# Reviews

Only question 2 below is still open. The owner has settled the others, and README.md has the rules.

## 2027-01-09, at 4dbb345 (after "Let me strike out a slip")

**No bug found.** All of this was tried on the built site, in Chromium only.

- **Against a separate model:** 240 games of 30 to 90 guesses, with up to two strikes, and 720 lists
  of own numbers in a second tab, up to a trillion and with many ties. Errors, scatters, places,
  "Clearly ahead of", powers, percentages, bar heights, fine gaps and advice all agreed. Changing a
  struck guess changed no finding, and counting it again restored every word and drawing.
- **Doing things twice, and going back:** double clicks and taps where "Strike out as a slip" or
  "Erase my guesses" opens under the pointer, extra Enters, Back with a reload, striking by keyboard,
  and striking in a re-sorted table. Nothing was struck, erased or answered by accident.
- **Saves and tabs:** a tab that was frozen or had left the site, a third strike from another tab, a
  strike during a paused set, damaged saves and full storage. If two tabs strike in the same few
  milliseconds, one strike is lost and both tabs show that. It took a script to do it.
- **Odd text:** about 30 pastes, with times, spreadsheet headers, emoji, invisible characters and
  numbers near the limit. Each was read or refused as README.md says, also after a reload.

### For the owner to decide

These follow the written rules, but could hurt a player.

1. **Strikes can set apart forms that were read exactly alike.** With seed 11, guess 2 too high at
   13, 30, 45 and 55, and 8 too high at 77 and 91, in all five forms. It's too close to call, at
   4.0 ± 1.3 each. Strike out shades at 77 and 91, and it's "You read shades best.", though she gave
   every form the same guesses. The others still count those two harder ratios. Should a strike
   leave its ratio out of every form? The ticket's case 1 would still hold. The effect is small for
   a player with plain noise: in the model, striking her two worst guesses took the games in which
   luck sets forms apart from about 16% to 17%.
2. **A tab whose save once failed lets her play on, and may never save again.** Fill the storage,
   make the sixth guess, free the storage, and make ten guesses in a second tab. The first tab plays
   on to a ranking, but a reload brings back the second tab's 15 guesses, and her 25 are gone. It
   says "Your changes couldn't be saved on this device." throughout, but not that a reload would
   mend it. Should it stop her, or offer the newer game?
3. **A name has no limit on its accents.** One letter with 16,000 combining accents counts as one
   character, and took 3 seconds to chart. With 100,000, the page froze for over 4 minutes. Only a
   prank paste would have that. Should such a name be refused?

## 2027-01-09, at 05cba74 (a second look at the same code)

**No bug found.** This looked where the review above didn't, on the built site, in Chromium only.

- **A page that's been used, against a fresh one:** about 540 random steps by mouse and keyboard, with
  answers, Back, Pause, strikes, sorting and own numbers. After each, the save agreed with a model,
  and every word and drawing agreed with a fresh load of that save.
- **Typing:** 30 guesses with no pause, with the processor slowed tenfold. In her own numbers, editing
  in the middle of a line, Undo, Japanese input, other line endings and names such as `__proto__`.
- **The browser:** storage blocked, storage cleared by another tab, a crashed tab, quitting, the real
  clipboard, four languages, and seven screen sizes down to 320 by 200. Also a dialog that's left open
  while another tab starts a set.
- **Older saves:** 40 games showed the same words and charts here as in the build from before strikes.
- **Redrawings:** tiny and zero values under strong bends, and where one slip leaves the curve. In 300
  noisy games, the forms that were called steady agreed with a separate model.

### For the owner to decide

4. **Luck is called a steady bend in about half of games of 30 charts.** A made-up player with no bend
   at all, only normal noise of 6 points, had one in some form in 148 of 300 games on the page. A model
   gives the same with noise of 3 or 12, and about 10% after 60 charts and 2% after 90. For example,
   with seed 11, guess 12, 39, 51, 54, 81 and 90 for aligned bars at 13, 30, 45, 55, 77 and 91. Three
   of those are too low, yet it says "With aligned bars, small values look bigger to you than they
   are.", with no word of a loose fit. "Try my own numbers" says "You have a steady bend", and redraws
   them. README.md gives the ranking's 15% of luck, but not this. Should six guesses need a closer
   fit, or a warning?
5. **A browser that's killed can lose most of a set, with no message.** Make 25 guesses, a second
   apart, then kill Chromium and open it again. It was back at chart 5. At three seconds apart it was
   at chart 20, and three other tries each lost one guess. Quitting, or a crash of just the tab, lost
   none. The browser is slow to write to disk (`stet doc PAGES.saving`), but README.md says only that
   the game is saved after each guess. Should a game outlast that, or is it a known limit?
6. **A European thousands point is read as a decimal point.** "Rent: €1.200" and "Food: €432" chart
   Rent at "<1%" and Food at 100%, with no warning, and the key doesn't show the amounts as read.
   That's the written rule, but the page takes € signs, and refuses "0,125" for a like reason. Should
   it show what it read?

Question 2 doesn't need full storage. Leave a tab open on the build from before strikes, open this
build in another, and strike a guess there. The old tab then plays on, saves nothing, and says only
"Your changes couldn't be saved on this device."
