# Reviews

## 2027-01-09, of e94ad3b

I built the page and used it in Chromium, by mouse, keyboard and touch.

- About 650 random transfers, clip edits, drags, changes of kind, deletions, registers, searches,
  undos and reloads, with years from 1500 to 2098. After each, three townlands' tracks, the hatching
  and all five lists of the answer matched a separate year-by-year model.
- Sketching off the sheet and carving, clips in 1500 and 2099, odd names, double clicks, shortcuts
  inside a form, and replacing an atlas and getting it back.
- Files that were cut short, empty or had an id twice, an unreadable save, full storage with a second
  tab, and going Back to a page after another tab's edit.
- 759 townlands with 1,000 registers. That opens in about 3 s, and an edit takes under half a second.

### Bugs

**1. A book that's entered in two parts is both listed to search and struck out.**

- Input: the register's form says "If years are missing from the middle of a book, add each surviving
  part". So in the example, end "Kilbrannan baptisms, vol. 2" in 1858. Add its other part, with the
  same title, for Kilbrannan parish, 1862–1901, recording births. Read the answer for Bridget's birth.
- Right answer: she should search that book for 1857–1858, so either it isn't struck out, or the page
  says that only its 1862–1901 part is. The README has "A book is struck out only if, in every
  possible year that it covers, the townland is entered in another district".
- What it did: "Kilbrannan baptisms, vol. 2" is book 1, for 1857–1858. It's also struck out under
  "Right years, wrong district", with "The townland was in Kilbrannan only in 1800–1859." That line
  doesn't give the part's years, so the page seems to rule out the one book for 1857–1858. The
  checklist is right.

**2. Typing a townland's whole name into a transfer, and pressing Enter, can pick another townland.**

- Input: in the example, rename Ballyara to Ballyglebe. Select Derrylea, and open "Split or transfer",
  to Kilcolm parish from 1860. In "Townlands that move", type "Glebe" and press Enter. Click Transfer.
- Right answer: Glebe moves, and Ballyglebe doesn't. The README has "A townland's name that's typed
  into a transfer counts without being picked from the list", and with Tab in place of Enter it does.
- What it did: the list highlights Ballyglebe above Glebe, and Enter puts Ballyglebe in the field.
  Unless she notices that, Ballyglebe moves and Glebe stays. A birth in Glebe in 1857–1866 is then
  sent to "Killasheen baptisms" for all ten years, and "Kilcolm baptisms" isn't listed. If Glebe was
  in the field already, both move.

### For the owner to decide

I saw each of these. All but the first two are under Limits in the README.

- **Should names that look alike count as the same?** Rename Glenavarra to "St Mary's". Add a register
  of births for 1860–1861, with the parish typed with a curly apostrophe, two spaces or a no-break
  space. Each founds another parish, and the last two look just the same in the key. The book is in
  none of Bridget's lists, and her gap says that no register "survives for St Mary's parish in
  1860–1861". The only warning is the form's small "This will be a new parish."
- **Should a gap say which years have no district entered?** Bridget's says "No registration district
  is entered for the townland", though Derrylea has one from 1864. It means 1860–1861.
- **A killed browser loses recent work.** An edit made 2 s before a kill was gone, with no warning.
- **Two tabs that save at the same instant lose an edit.** One was lost in each of 10 tries, with both
  saves set off by a script. A person is unlikely to be that quick.
- **One edit in a tab on an earlier build drops every event.** With the build at 0b59dc5, Bridget's
  marriage became a second birth, with no mark. "Kilbrannan marriages" became a numbered book for her
  birth, marked "births assumed".
- **A misspelt field in a hand-edited file changes the answer, with no warning.** A search with
  `"evnt": "marriage"` opens as a birth.

The other limits that I tried are as the README says, and seem harmless: a return that's entered before
its move, a district that begins in 1800, a townland with no ground, and a huge `next_id`.

## 2027-01-09, of d235cac

The code is the same as in the review above, so its two bugs are still there. I used the release build
in Chromium, and looked where that review didn't. Touch was emulated, at 390 by 800.

- Scrolling by touch, unsteady taps and clicks, other keys on a handle, and a double click that lands
  on the form's Delete, which is rightly ignored.
- Extend, Erase, tracing, the pen on a zoomed map, and an atlas of one townland.
- Splits of 15 to 60 townlands. Playing, scrubbing and dragging with 759, where a step takes about 0.1 s.
- Storage that's blocked or cleared, oddly typed years, markup in a name, the same file opened twice,
  and files with a byte order mark, in Latin-1 or in UTF-16.

### Bugs

**1. On a phone, a swipe to scroll the timeline can change a date and save it.**

- Input: open the example on a phone. To reach the lower tracks, swipe up 100 px from where Derrylea's
  two clips meet, drifting 8 px to the left on the way.
- Right answer: the tracks scroll, as they do if the swipe starts 8 px further left, and no date
  changes. The swipe is within 5° of straight up, and years run sideways.
- What it did: nothing scrolled, and Derrylea's move to Glenavarra went from 1860 to 1856. Bridget lost
  "Kilbrannan baptisms, vol. 2" from her books, and her gap grew from 1860–1861 to 1857–1861. There was
  no message, her answer was off the screen, and after a reload it can't be undone. A drift of 2 px is
  enough to move a year. The same swipe at the track's right edge ended "from 1860" in 1915, and on a
  register it cut 1846 to 1842. About a tenth of the width of Derrylea's clips behaves like this.

**2. Extend can grow the neighbour, and shrink the townland that the loop began in.**

- Input: in the example, zoom right in on the border between Glebe and Faha. Choose Extend, and start
  in Glebe's band of colour, about 20 px from the line. Draw a loop round some of Faha, and back. On the
  sheet's 1000 by 630, mine was (322.5, 408), (310, 395), (295, 400), (292, 425), (310, 440), (330, 425).
- Right answer: Glebe grows. The hint says "Start inside a townland, and draw a loop round the ground to
  add to it", and with Select, a click on that same spot selects Glebe.
- What it did: Faha took ground from Glebe, and Glebe gained none. It's the same with no zoom, where the
  spot is 3 px from the line. It depends on the spot, and there are others along other borders. On the
  coast, a start at (562.5, 66), inside Knockroe, is refused with "Start the loop inside the townland
  that's to grow."

**3. An arrow key can move a handle by several years, or by none.**

- Input: in the example, at 1440 by 900, change Bridget's earliest year to 1500, and Undo. Focus the
  handle where Derrylea enters Glenavarra. Press Ctrl+Shift+Z, and then the right arrow once.
- Right answer: 1860 becomes 1861, since every other press moves it one year.
- What it did: it became 1864. Narrowing the window from 1920 to 700 while the handle has the focus
  gives 1862, and after an Undo that shortens the timeline, the press does nothing. Only the first press
  is wrong.

### For the owner to decide

I saw each of these. None is under Limits in the README.

- **Should clearing the browser's data take the atlas from an open tab?** The tab turns into the example
  at once, with no message and nothing to undo. It held the last copy, and could have offered a download.
- **Should one townland's move read as the end of its parish?** Sketch only Derrylea, put it in
  Kilbrannan from 1800, and transfer it to Glenavarra from 1860. The map and the list say "Kilbrannan
  parish becomes Glenavarra.", even with a Kilbrannan register entered for 1830–1901. Anyone who
  sketches just her family's townland will be told this.
- **Should Extend stop at the neighbours, as Sketch does?** The README says that "A loop that's at least
  a third on open ground stops at its neighbours", and doesn't mention Extend. A rough loop round the
  example's lough, over half of it on water, takes only the lough with Sketch. With Extend, from
  Derrylea, it also takes ground from Knockroe, Gortmore, Moneen and Ballyara.
- **Should a click that slips still be a click?** On a phone, a tap on a handle that slips 2 px moves
  the date by a year, and opens no form. So does a mouse on a laptop, at 4 px, or at 2 px once the
  timeline goes back to 1690.
- **Should a large split's caption be shortened?** It names every townland, lies over the map, and can't
  be closed. With 30, it hides over a third of a phone's map in the year of the split. With 60, it hides
  half of the map's height at 1366 by 657.
- **Should opening a file go to the chosen search's years?** Choose Bridget's marriage, and open a
  download of the same atlas. The marriage, 1878–1887, is still chosen, but the map goes to 1857.
