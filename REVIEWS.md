# Reviews

## 9 January 2027, at 0abf8ea

One bug was found, in which name a merged cat goes by. No sighting was seen in the wrong cat, and no count was wrong for the survey as it was read.

### The bug: two named cats can merge under the name of the one seen later

**Input.** In the sample:

1. In the Catalog, rename Misty / Earl Grey to Smoky, and Kohu / Earl Grey to Ash.
2. In Compare, say that S05 and S22 are the same cat. The Catalog now has Smoky (S05, S13, S22 and S36), seen "4–19 May 2026", and Ash (S10, S40 and S53), seen "6–28 May 2026".
3. Say that S05 and S10 are the same cat.

**The right answer** is Smoky. README.md's rule 9 says "If two named cats become one, it goes by the name of the one seen first", and Smoky was seen two days before Ash.

**What it did.** The cat is Ash, in the Catalog, after a reload and in the cats' download. Smoky is gone from both, with no message.

### For the owner to decide

Each of these was seen, and could hurt a ranger. README.md doesn't mention the first four.

1. **A row that's a cell short is read with its nicknames slid along.** Drop the Markings cell from the sample's S01, comma and all. It opens with no message, Callum's Big Red becomes Aroha's, and the count is "11 to 20" in place of "10 to 19". A row with a cell too many is refused for this very reason. Should a short one be?
2. **Ditto marks in a sheet that's typed by hand can swallow a sighting.** In strays.csv, write `"` for the markings of T2 and T3. That's valid CSV for one long cell, so it opens with 7 sightings and no message, and T3 is in no cat and isn't unassigned. Should a cell with a line break in it get a warning?
3. **An old name can come back over a newer one.** Name the sample's Gingernut / Big Red Tom, leave S01 unassigned, rename Tom to Biscuit, and put S01 back. The cat is Tom again. Rule 9 allows that, since S01 kept the name, but the ranger's last word was Biscuit.
4. **A "?" under Markings is a marking,** though it's blank as a nickname. Two strays that have only that become lookalikes, and keep the count from being agreed.
5. **Places in the wrong units give a wrong count with no warning.** The sample in kilometers is "7 to 17", with no journey rejected, and Gingernut's 149 ha becomes 0.0. Two cameras at whole degrees, 172 and 173 east, can see one cat in the same minute, and that's "Agreed". One dropped digit in Woolshed's Northing, in all its rows, gives "12 to 28".
6. **A word for not knowing that isn't on the list makes a cat.** With "dunno" in the sample's blanks, S17, S47 and S49 are one cat that's counted, and the upper end is 20.
7. **An agreed count can have one cat twice.** In strays.csv, give X1 the nicknames Ula and Bob and the marking "tabbie". It opens as "4 cats. Agreed."
8. **A clock that was wrong for part of the season can't be put right.** That's any survey that spans the start or end of daylight saving. With one real journey on each side of the change, correcting the camera joined one cat and split the other, and the count was "3 cats. Agreed." both ways, for two cats.
9. **Two tabs that answer at the same instant lose one answer,** and neither says so. It took a script to do it.
10. **Two things go without asking:** a name that's typed but not saved, on leaving the Catalog, and the download of an unreadable review, at the first answer.

### What was tried

All of it was on the built site, in Chromium.

- **Random sessions,** 20 of up to 45 steps, on surveys of 9 to 15 sightings. They had answers, lineups, broken links, doubts, speeds, corrections, names, Undo, Redo and reloads. The cats, both ends of the count, the buttons, the numbers of questions and lookalikes, and the times and statuses in the downloads all matched a separate model that tries every grouping. No refusal saved anything.
- **Sheets** with other separators and line ends, a byte-order mark, UTF-16, quotes, markup, formulas, odd times and nicknames, and ones that were doubled or cut short. Reviews that were doubled or cut short, and odd minutes for a correction.
- **Doing things twice:** double clicks on answers and on a correction's Remove, and the keys under the menu and the dialogs.
- **Saving:** two tabs, a frozen tab, full storage, damaged storage, and killing the browser.
- **Size:** season.csv, and six harder versions of it with up to 140,131 open questions. Answers and saves took under half a second. The slowest step was Undo on the Answers screen, at 3.4 seconds.
