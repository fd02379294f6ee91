# Reviews

## 2027-01-09, at 4dbb345 (after "Let me strike out a slip")

**No bug found.** All of this was tried on the built site, in Chromium only.

- **Against a separate model:** 240 games of 30 to 90 guesses, with up to two strikes, and 720 lists
  of own numbers in a second tab, up to a trillion and with many ties. Errors, scatters, places,
  "Clearly ahead of", powers, percentages, bar heights, fine gaps and advice all agreed. Changing a
  struck guess changed no finding, and counting it again restored every word and drawing.
- **Doing things twice, and going back:** double clicks and taps where "Strike out as a slip" or
  "Erase my guesses" opens under the pointer, extra Enters, Back with a reload, striking by keyboard,
  and striking in a re-sorted table. Nothing was struck, erased or answered by accident.
- **Saves and tabs:** a tab that was frozen or had left the site, a third strike from another tab, a
  strike during a paused set, damaged saves and full storage. If two tabs strike in the same few
  milliseconds, one strike is lost and both tabs show that. It took a script to do it.
- **Odd text:** about 30 pastes, with times, spreadsheet headers, emoji, invisible characters and
  numbers near the limit. Each was read or refused as README.md says, also after a reload.

### For the owner to decide

These follow the written rules, but could hurt a player.

1. **Strikes can set apart forms that were read exactly alike.** With seed 11, guess 2 too high at
   13, 30, 45 and 55, and 8 too high at 77 and 91, in all five forms. It's too close to call, at
   4.0 ± 1.3 each. Strike out shades at 77 and 91, and it's "You read shades best.", though she gave
   every form the same guesses. The others still count those two harder ratios. Should a strike
   leave its ratio out of every form? The ticket's case 1 would still hold. The effect is small for
   a player with plain noise: in the model, striking her two worst guesses took the games in which
   luck sets forms apart from about 16% to 17%.
2. **A tab whose save once failed lets her play on, and may never save again.** Fill the storage,
   make the sixth guess, free the storage, and make ten guesses in a second tab. The first tab plays
   on to a ranking, but a reload brings back the second tab's 15 guesses, and her 25 are gone. It
   says "Your changes couldn't be saved on this device." throughout, but not that a reload would
   mend it. Should it stop her, or offer the newer game?
3. **A name has no limit on its accents.** One letter with 16,000 combining accents counts as one
   character, and took 3 seconds to chart. With 100,000, the page froze for over 4 minutes. Only a
   prank paste would have that. Should such a name be refused?
