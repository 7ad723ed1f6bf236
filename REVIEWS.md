# Reviews

## 9 January 2027, at 0abf8ea

One bug was found, in which name a merged cat goes by. No sighting was seen in the wrong cat, and no count was wrong for the survey as it was read.

### The bug: two named cats can merge under the name of the one seen later

**Input.** In the sample:

1. In the Catalog, rename Misty / Earl Grey to Smoky, and Kohu / Earl Grey to Ash.
2. In Compare, say that S05 and S22 are the same cat. The Catalog now has Smoky (S05, S13, S22 and S36), seen "4–19 May 2026", and Ash (S10, S40 and S53), seen "6–28 May 2026".
3. Say that S05 and S10 are the same cat.

**The right answer** is Smoky. README.md's rule 9 says "If two named cats become one, it goes by the name of the one seen first", and Smoky was seen two days before Ash.

**What it did.** The cat is Ash, in the Catalog, after a reload and in the cats' download. Smoky is gone from both, with no message.

### For the owner to decide

Each of these was seen, and could hurt a ranger. README.md doesn't mention the first four.

1. **A row that's a cell short is read with its nicknames slid along.** Drop the Markings cell from the sample's S01, comma and all. It opens with no message, Callum's Big Red becomes Aroha's, and the count is "11 to 20" in place of "10 to 19". A row with a cell too many is refused for this very reason. Should a short one be?
2. **Ditto marks in a sheet that's typed by hand can swallow a sighting.** In strays.csv, write `"` for the markings of T2 and T3. That's valid CSV for one long cell, so it opens with 7 sightings and no message, and T3 is in no cat and isn't unassigned. Should a cell with a line break in it get a warning?
3. **An old name can come back over a newer one.** Name the sample's Gingernut / Big Red Tom, leave S01 unassigned, rename Tom to Biscuit, and put S01 back. The cat is Tom again. Rule 9 allows that, since S01 kept the name, but the ranger's last word was Biscuit.
4. **A "?" under Markings is a marking,** though it's blank as a nickname. Two strays that have only that become lookalikes, and keep the count from being agreed.
5. **Places in the wrong units give a wrong count with no warning.** The sample in kilometers is "7 to 17", with no journey rejected, and Gingernut's 149 ha becomes 0.0. Two cameras at whole degrees, 172 and 173 east, can see one cat in the same minute, and that's "Agreed". One dropped digit in Woolshed's Northing, in all its rows, gives "12 to 28".
6. **A word for not knowing that isn't on the list makes a cat.** With "dunno" in the sample's blanks, S17, S47 and S49 are one cat that's counted, and the upper end is 20.
7. **An agreed count can have one cat twice.** In strays.csv, give X1 the nicknames Ula and Bob and the marking "tabbie". It opens as "4 cats. Agreed."
8. **A clock that was wrong for part of the season can't be put right.** That's any survey that spans the start or end of daylight saving. With one real journey on each side of the change, correcting the camera joined one cat and split the other, and the count was "3 cats. Agreed." both ways, for two cats.
9. **Two tabs that answer at the same instant lose one answer,** and neither says so. It took a script to do it.
10. **Two things go without asking:** a name that's typed but not saved, on leaving the Catalog, and the download of an unreadable review, at the first answer.

### What was tried

All of it was on the built site, in Chromium.

- **Random sessions,** 20 of up to 45 steps, on surveys of 9 to 15 sightings. They had answers, lineups, broken links, doubts, speeds, corrections, names, Undo, Redo and reloads. The cats, both ends of the count, the buttons, the numbers of questions and lookalikes, and the times and statuses in the downloads all matched a separate model that tries every grouping. No refusal saved anything.
- **Sheets** with other separators and line ends, a byte-order mark, UTF-16, quotes, markup, formulas, odd times and nicknames, and ones that were doubled or cut short. Reviews that were doubled or cut short, and odd minutes for a correction.
- **Doing things twice:** double clicks on answers and on a correction's Remove, and the keys under the menu and the dialogs.
- **Saving:** two tabs, a frozen tab, full storage, damaged storage, and killing the browser.
- **Size:** season.csv, and six harder versions of it with up to 140,131 open questions. Answers and saves took under half a second. The slowest step was Undo on the Answers screen, at 3.4 seconds.

## 9 January 2027, a second review, at 42a4481

This looked where the first didn't, mostly at what the screens draw and say. Four bugs were found. None puts a sighting in the wrong cat by itself. The code hasn't changed since the first review, so its bug still stands.

### Bug 1: a tabby or a black cat can be drawn pure white

**Input.** In strays.csv, give T1 and T3 the markings "tabby; white belly", and T2 "grey tabby; white belly". Look at Tom / Rex in the Catalog. Or give the sample's S01 "white feet; black", and look at it in Compare.

**The right answer** is a tabby, and a black cat. Every row names the coat, and these are the pictures that the ranger judges by.

**What it did.** Both are white all over. So are "white belly; tabby" and "white chin; grey", and "black stripes; ginger" is black all over. "black; white feet" is black, so the same two markings in another order look like another cat. A Catalog card has no markings in words to set the picture right.

### Bug 2: an extra space in a nickname makes two cats with the same name

**Input.** In the sample's S01, type Callum's "Big Red" with two spaces between the words.

**The right answer** is one nickname, as it is with other capitals or a space at the end, and so "10 to 19". Failing that, the two cats need names that can be told apart, since README.md says that no two read alike.

**What it did.** The count is "10 to 20". Two cats are both shown as "Gingernut / Big Red", with no sighting's number after either. Volunteers says "Callum split Aroha's Gingernut into Big Red and Big Red", and Compare says "Callum called them Big Red and Big Red". No screen that was looked at shows the space.

### Bug 3: a very large review is saved as a file that the page won't open

**Input.** A sheet of 400 sightings at one camera, three hours apart, each "tabby" with its own two nicknames. In every lineup, choose "The rest are different" and save, until it's "400 cats. Agreed." Save the review as a file, and open that file.

**The right answer** is the same review. The sheet is well within the limit of 1,000 sightings, and no limit on answers is given.

**What it did.** It refused its own 6.5 MB file: "That file is too large to be a survey." The browser's storage had filled at the 227th lineup, with a warning, so the file was the only whole copy. A reload lost 15,051 answers. This takes about 60,000 answers, so few rangers will meet it. A survey of 500 cats with 52,757 answers did open.

### Bug 4: Volunteers says "Settled" about two cats that are still in question

**Input.** Open this, and say in Compare that A and C are the same, and that B and D are.

    Sighting,Camera,Easting,Northing,Time,Markings,Ana,Ben
    A,Gate,1500000,5000000,2026-05-01 21:00,tabby,Tom,Rex
    B,Gate,1500000,5000000,2026-05-02 21:00,tabby,Tom,Bo
    C,Gate,1500000,5000000,2026-05-03 21:00,tabby,Una,Max
    D,Gate,1500000,5000000,2026-05-04 21:00,tabby,Una,Sid

**The right answer** is an open question beside Una, as there is beside Tom. Ana joined C and D, and nothing has decided them (rule 5).

**What it did.** Una's row says "Settled: 2 cats", while the count is "1 to 2". Answering the one question "same" turns it into "Settled: 1 cat".

### For the owner to decide

Each of these was seen, and README.md warns of none of them.

1. **Replaced work can be lost while the page is still open.** The dialog says "Undo can bring it back until you leave this page." With two tabs open, replace a review in one, and give an answer in the other. Undo is now off in the first, with no message, and the second can't go back that far. Should the dialog say so?
2. **Compare can answer about another pair than the one in its boxes.** In the sample, type S05, Tab, S22, Tab, and choose "Same cat". The boxes read S05 and S22, but it joins S01 and S02, and the count is "9 to 18". The pictures did show S01 and S02, since it takes Enter or a click in the list to pick a sighting.
3. **Dates with the month first are misread if no day is past the 12th.** Two sightings 5 km apart, at 5/1/2026 23:55 and 5/2/2026 0:05, are read as a month apart and not ten minutes, so it's "1 cat. Agreed." for two cats. The dialog does ask for the day first.
4. **A cat that's "Agreed" can still be merged.** In strays.csv, the cats' download has Tom / Rex as "Agreed". Say that U1 and X1 are different, and it's "To check". That follows rule 12, but a reader of an unfinished catalog would take the row as final.

### What was tried

All of it was on the built site, in Chromium.

- **Random clicks and keys on every screen,** about 15,000 in 77 sessions, with Undo and Redo across five surveys of 1 to 89 sightings. Nothing panicked, and each of 690 checks against a newly opened tab matched. The driver stopped 21 sessions early, by leaving a menu open.
- **Going through to "Agreed" by lineups,** with 1,000 sightings of 200 cats and of 500. The saves that were sampled took under half a second, and Undo under one.
- **The ranges** of 179 cats on a grid, with cameras in a line and in one place. All the areas and widths matched a separate calculation.
- **Five time zones and languages,** with times in the hours when daylight saving starts and ends. The Catalog and both downloads were the same in each.
- **Keys** that were held down, pressed with Ctrl or Alt, or typed in a field. Undo at its limit of 200, and a refused change of speed.
- **Blocked storage,** which gets a warning, a phone's width in dark mode, and more odd sheets and times.
