# Reviews

## 2027-01-09, of e94ad3b

I built the page and used it in Chromium, by mouse, keyboard and touch.

- About 650 random transfers, clip edits, drags, changes of kind, deletions, registers, searches,
  undos and reloads, with years from 1500 to 2098. After each, three townlands' tracks, the hatching
  and all five lists of the answer matched a separate year-by-year model.
- Sketching off the sheet and carving, clips in 1500 and 2099, odd names, double clicks, shortcuts
  inside a form, and replacing an atlas and getting it back.
- Files that were cut short, empty or had an id twice, an unreadable save, full storage with a second
  tab, and going Back to a page after another tab's edit.
- 759 townlands with 1,000 registers. That opens in about 3 s, and an edit takes under half a second.

### Bugs

**1. A book that's entered in two parts is both listed to search and struck out.**

- Input: the register's form says "If years are missing from the middle of a book, add each surviving
  part". So in the example, end "Kilbrannan baptisms, vol. 2" in 1858. Add its other part, with the
  same title, for Kilbrannan parish, 1862–1901, recording births. Read the answer for Bridget's birth.
- Right answer: she should search that book for 1857–1858, so either it isn't struck out, or the page
  says that only its 1862–1901 part is. The README has "A book is struck out only if, in every
  possible year that it covers, the townland is entered in another district".
- What it did: "Kilbrannan baptisms, vol. 2" is book 1, for 1857–1858. It's also struck out under
  "Right years, wrong district", with "The townland was in Kilbrannan only in 1800–1859." That line
  doesn't give the part's years, so the page seems to rule out the one book for 1857–1858. The
  checklist is right.

**2. Typing a townland's whole name into a transfer, and pressing Enter, can pick another townland.**

- Input: in the example, rename Ballyara to Ballyglebe. Select Derrylea, and open "Split or transfer",
  to Kilcolm parish from 1860. In "Townlands that move", type "Glebe" and press Enter. Click Transfer.
- Right answer: Glebe moves, and Ballyglebe doesn't. The README has "A townland's name that's typed
  into a transfer counts without being picked from the list", and with Tab in place of Enter it does.
- What it did: the list highlights Ballyglebe above Glebe, and Enter puts Ballyglebe in the field.
  Unless she notices that, Ballyglebe moves and Glebe stays. A birth in Glebe in 1857–1866 is then
  sent to "Killasheen baptisms" for all ten years, and "Kilcolm baptisms" isn't listed. If Glebe was
  in the field already, both move.

### For the owner to decide

I saw each of these. All but the first two are under Limits in the README.

- **Should names that look alike count as the same?** Rename Glenavarra to "St Mary's". Add a register
  of births for 1860–1861, with the parish typed with a curly apostrophe, two spaces or a no-break
  space. Each founds another parish, and the last two look just the same in the key. The book is in
  none of Bridget's lists, and her gap says that no register "survives for St Mary's parish in
  1860–1861". The only warning is the form's small "This will be a new parish."
- **Should a gap say which years have no district entered?** Bridget's says "No registration district
  is entered for the townland", though Derrylea has one from 1864. It means 1860–1861.
- **A killed browser loses recent work.** An edit made 2 s before a kill was gone, with no warning.
- **Two tabs that save at the same instant lose an edit.** One was lost in each of 10 tries, with both
  saves set off by a script. A person is unlikely to be that quick.
- **One edit in a tab on an earlier build drops every event.** With the build at 0b59dc5, Bridget's
  marriage became a second birth, with no mark. "Kilbrannan marriages" became a numbered book for her
  birth, marked "births assumed".
- **A misspelt field in a hand-edited file changes the answer, with no warning.** A search with
  `"evnt": "marriage"` opens as a birth.

The other limits that I tried are as the README says, and seem harmless: a return that's entered before
its move, a district that begins in 1800, a townland with no ground, and a huge `next_id`.
