# Shifting Parish Boundaries

This page helps a genealogist to find the right record books. An Irish family could stay in one place
while the boundaries moved around it. You draw a map and enter those moves. For a birth, a marriage or
a death that's known only roughly, the page then lists which books to search, which years to read in
each, and which years have no book.

- A **townland** is a small named area of land, whose shape is the same in every year.
- A **district** is a group of townlands that kept records. There are two **kinds**: parishes and
  registration districts.
- A **clip** is a stretch of years that one townland spent in one district. The timeline shows it as a
  bar on the townland's **track**, with a **handle** at each end to drag.
- A **register** is a surviving book of one district, with the years that it covers.
- A **search** is for one event in someone's life, in one townland and a range of possible years.
- An **atlas** is everything that you've entered. It's saved in your browser, since there's no server.

## Starting it

You need Stet, and Node 22.15 or later. Run this, and go to http://127.0.0.1:8080.

    stet run --watch

The page opens on a made-up atlas. Press **Play** or drag along the ruler, and the borders redraw.

## An example

1. Choose **New**, and then **Blank atlas**.
2. Draw a loop on the map, name it Cloon, and press **Add**.
3. Press **Split or transfer**. Type Bekan as the parish and 1800 as the first year, and press
   **Transfer**. A new name founds a district. Do the same for Aghamore, from 1845.
4. Press **Add a register**, and save "Bekan baptisms" for the parish of Bekan, from 1832 to 1850,
   with **Births** ticked. Do the same for "Aghamore baptisms", in Aghamore from 1848 to 1880.
5. Press **Look for someone**, and save a search for Nora's birth in Cloon, from 1840 to 1849.

The answer appears beside the map, and **Copy as a checklist** gives you this:

    Nora, born in Cloon, 1840–1849
    [ ] Bekan baptisms: 1840–1844 (Bekan parish)
    [ ] Aghamore baptisms: 1848–1849 (Aghamore parish)
    Gap: 1845–1847. No register of births survives for Aghamore parish in 1845–1847. No registration district is entered for the townland in 1845–1847.
    Worth a look:
    [ ] Bekan baptisms: 1845 (Bekan parish). The townland left Bekan in 1845, so a birth earlier in the year may be here.

To correct a clip, drag its handle, or click it and type the years. To correct a district, click its
name in the map's key. While you sketch, you can trace an old map, or choose **Draw with the keys**.
**Download** keeps the atlas as a file, and **Open** reads it back.

## The rules that always hold, and what's proved

Each rule in this section is proved for every input, except where it says otherwise. Apart from the
last rule, the proofs are about the functions in site/src/rules, which work out the answers and make
the edits. That the page hands them what was entered, and shows what they return, is only tested. So
are a form's own reasons to refuse, and that each function finishes.

### Every atlas

- A townland is in at most one district of each kind in any year.
- No clip, register, search or piece of ground points at a district or a townland that isn't there.
  These first two rules are also checked whenever an atlas is read, and one that breaks them is refused.
- No two townlands have the same name, nor do two districts of one kind. Looking up a whole name
  finds that one and no other. Which spellings count as the same is only tested.

### The answer to a search

Each entry is judged alone, so a book that's entered in parts can be listed twice, or be listed for
one part and struck out for another.

- Every register is listed for just the possible years that it covers while the townland was in its
  district. It's a numbered book if it records the event, and otherwise is under "Other registers for
  this place and time". It records just the events that are saved with it.
- A possible year is in a gap exactly when it has no numbered book, from either kind of district.
- A register of the event is "Worth a look" for each possible year that it covers when the townland
  isn't in its district, but might be in its books. That's so if the townland was there the year
  before, or if it's there at another time and has no district of that kind for the year.
- A register of the event is struck out, under "Right years, wrong district", if it covers some of the
  possible years, the townland was in its district only at other times, and it isn't worth a look. So
  in each of those years the townland is entered in another district, and hasn't only just left.
- The numbered books, those worth a look and the other registers each go by the first year to read,
  and then as entered, with none twice. Their years and the gaps are in order, and years in a row are
  one span.
- A register that doesn't record the event makes no difference to the numbered books, the gaps, "Worth
  a look" or what's struck out. That the struck-out list keeps its order is only tested.
- The books and gaps are the same whether the transfers were entered before the registers and
  searches or after. This is only tested.

### Edits

- Adding, changing or deleting a register or a search does just that, so it moves no townland.
- Laying a clip, deleting one or clearing years changes just those years, for that townland and that
  kind of district. The newer clip wins, and deleting one never takes a year from another district.
- A transfer moves its townlands for the years given, and changes nothing else. With no last year,
  each stays until its next change of that kind, which includes leaving a district. If a transfer would
  change no year for one of its townlands, it's refused, and none of them moves.
- A drag changes just the years that it passes, and always leaves a clip one year. Every change of
  district on the timeline can be dragged, and only the next change or the edge limits how far.
  Dragging the edge of a clip with no end takes off all its later years too, but recognising that it
  has no end is only tested.
- These edits are otherwise refused only if what they name isn't there, or the clips are no longer as
  they were shown, and then nothing changes. That a clip can be deleted isn't proved if it has no end,
  or ends in 2099.
- Scrolling, tapping or clicking on the timeline never changes a date. This is only tested.
- No stroke wipes out a townland, and a new one takes just the ground that it's given. Adding or
  renaming a townland or a district changes no clip, register or search.
- Deleting a townland keeps its searches, with no place, and leaves the other townlands as they were.
  Deleting a district takes only its own clips and registers.
- A district whose kind is changed keeps its townlands, their years and its registers. The years that
  it leaves are empty, and no other district, ground or search changes. The change is refused, and
  does nothing, exactly when the district isn't there, the new kind has a district of that name, or
  one of its townlands is in a district of the new kind in one of the same years.

### Drawing, opening and saving

- The timeline is given every year that was entered, and each townland's district for each year. The
  map is given those districts too, and is told exactly which have a register of the event.
- An atlas opens with everything that was read, and nothing is merged. Only the names of townlands and
  districts can change, and if no name repeats, none does. Which repeats are numbered is only tested.
  So are turning an atlas into text and back, and that every atlas which opened before still opens.
- A file is refused if two townlands, or two districts of one kind, have names that differ only in case
  or at their ends. That the page says which name is only tested. Any other file opens, unless it can't
  be read as an atlas, or its `next_id` is 2^62 or more.
- Neither a failed save nor an unreadable one erases saved work without its owner's say. It's proved
  that the page changes what the browser holds only to save the atlas, or to discard an unreadable
  save once that's confirmed. That it discards the right one, and that saving doesn't erase one, are
  only tested.

## The other rules, which are only tested

### Years and clips

- Years are whole, from 1500 to 2099, and a span includes both ends. So a transfer in 1860 puts all of
  1860 in the new district. The timeline shows 1800 to 1919, and grows to hold what's entered.
- A clip with no end reads "from 1864", and the timeline grows only to show its first year. A transfer
  with no last year and no later change makes one. So does saving a clip with a blank last year, and
  later clips then give way. The form for a track's last "+" starts with that field blank.
- A last year that's typed or dragged is kept, even 1919 or 2099. But clips of one district that meet
  are joined, and those in a file are shown and edited as one.
- Where two clips meet, one handle moves both ends. Dragging the edge of a clip with no end gives it a
  last year, unless it's let go where it began.
- A press on a handle is a click while it stays within 8 pixels of where it began, or 4 for a mouse,
  and it opens the clip or the register that's under it. A finger that first goes beyond that more up
  or down than sideways scrolls, wherever it goes next. Any other press is a drag, which can come back
  to any year. A pen counts as a finger.
- An arrow key moves a handle by a year. It goes on with the same change after it closes a hole, and
  stops if two clips join.
- The list of changes is read from the clips. A district is founded in the first year that any
  townland is in it.

### Townlands, districts and names

- A Sketch loop that's at least a third on open ground stops at its neighbours, and any other is
  carved out of them. Only Sketch stops at its neighbours. Extend takes all the ground in its loop.
- Two spellings are one name if they differ only in case, in straight or curly apostrophes, or in
  spaces at the ends. Any run of spaces, no-break ones included, counts as one. A name keeps the
  spelling that it was entered with. "St. Mary's" isn't "St Mary's", and an accent or a missing
  apostrophe makes another name too.
- In a transfer, a townland's whole name counts without being picked, and any other text stops the
  transfer. Enter takes the townland whose whole name is typed, which is listed first, and adds
  nothing if it's in the field already. For part of a name, Enter takes the first in the list.
- A refused transfer names each townland that wouldn't move. A refused change of kind names each that's
  in the way, with the other district and the years.
- A district whose kind is changed keeps its place in the order of entry, as if it had been entered as
  that kind. The map turns to the new kind in the same year, and Undo doesn't turn it back.

### Registers and searches

- A register records one or more of births, marriages and deaths. Baptisms count as births, and
  burials as deaths. A book whose events cover different years is entered once for each.
- A new search starts as a birth. So does "Another event for this person", which copies the name and
  the townland. The two searches aren't linked afterwards.
- A gap gives the years for which each district has no register, and those for which no district of a
  kind is entered. "Worth a look" comes after the gaps, and the summary doesn't count it.
- Struck-out titles give the years that they were entered with, and go by the first of those, and then
  as entered. The checklist leaves them out, and gives the other registers no box to tick.
- The map's hatching, its key and the townland's panel count only registers of the chosen search's
  event, or of births if there's no search.
- Choosing or adding a search takes the map to its first year. Saving its form does so only if the map
  is outside its years. Opening a file may leave the map outside the chosen search's years.

### Saving, Undo and other tabs

- Undo goes back 200 steps, until a reload or an edit in another tab.
- A drag is dropped if Undo or another tab moves that end, or the clips beside it, before it's let go.
- A form is refused if another tab has changed what it was filled in from. It stays open with what was
  typed, and has to be opened again.
- A tab that has failed to save keeps its changes on screen and in **Download**, and tries again at its
  next edit. Once another tab has saved, it says so and writes nothing more, even if that edit is
  undone. A reload shows the other tab's atlas.
- Each save that can't be read has its own warning, and is offered as a download, exactly as it was
  stored, until it's discarded. While there's no room to keep one beside the open atlas, edits aren't
  saved, and the page says so.

### Older atlases

- If a name repeats, the later one is numbered, as in "Kilbrannan (2)". That's so for any repeat in the
  browser's save, and for a file whose names differ in their apostrophes or inner spaces.
- An atlas from before clips could have no end keeps its years, since nobody can tell whether its 1919
  was meant. To take the end off a townland's last clip, click it, blank **Last year**, and save.
- In an atlas from before registers said what they record, every search is for a birth. Every register
  records births alone, whatever its title, and that part is proved. Each is marked "births assumed"
  on the timeline, in the answer and in the checklist, until its form is saved.

## What else is only tested

- The answer that the page shows and copies is compared with a year-by-year model, on generated
  atlases. The wording of the summary, the reasons and the changes has tests of its own.
- Tests check what a form, a pointer or a key hands to an edit: the townlands, years, kind and ticked
  events, which end a handle moves, and that the clip form deletes the old clip as it lays the new.
- They check that a clip with no end is told from one that ends in 2099, that a stroke or a name is
  refused only for a good reason, that a sound file can be read, and that an interrupted gesture is
  dropped.
- They check the map's borders, colours and hatching, and that the example's names are apart at three
  widths of screen.

The page has only been tried in Chromium, whose emulation stood in for a finger. A pen hasn't been
tried. The ellipsis in the chart and the dark theme were only checked by eye.

## Limits

- A date at which nothing changes isn't remembered. So "back to A in 1870" can only be entered after
  "to B in 1850".
- A district that begins in 1800, or a clip that ends in 1919, is in the list of changes only once the
  timeline has grown past that year.
- When all of a district's sketched townlands move to a new one, it's said to become that one, even in
  an atlas of one townland.
- An Extend loop that starts on the very edge of a townland can be taken as starting outside it, and
  can grow its neighbour.
- After the timeline's scale changes under a focused handle, the first arrow press can move it by
  several years, or by none.
- A large split's caption covers part of the map.
- Names on a crowded map can touch, since a district's name only avoids its own townlands' names.
- A traced picture isn't saved.
- Clearing the browser's data turns an open tab into the example.
- A browser that's killed can lose its last minute of saves. If two tabs save within a few
  milliseconds, one edit can be lost.
- If a tab that's running a build from before there were events saves the atlas, its searches become
  births and its registers "births assumed". So reload any such tab.
- A hand-edited file isn't checked for everything. A misspelt field that's optional is ignored. A
  townland with no ground can be searched, but can't be sketched without deleting it and its clips. A
  file whose `next_id` is just under 2^62 opens, but after more entries its download doesn't.

## The code

It's written in Stet, whose pages are experimental. Run `stet test` for the tests, some of which need
Chromium, and `stet prove` for the proofs. `stet release` writes the site to site/dist.

| In site/src | What's there |
|-|-|
| rules/ | This has the types and plain functions, with their claims. Start with history.stet, atlas.stet and search.stet. |
| rules/atlas/ | Each part has the edits to one sort of thing, and reading.stet opens an atlas. |
| state/ | This has the open atlas with its undo, the open form, the playhead, the selection and the pen. |
| views/ | Each view has its styles and page tests beside it. A test of several views is in a file named for its subject, such as saving.tests. The steps that they share are in steps.tests. |

It uses Stet's look, icons, panes, zoomable, undo, uploads, dialog, toasts, tabs, menus, tooltips,
shortcuts and combobox. The handles are the divider from extra/panes. It leaves out
widgets/range_slider, whose thumbs wouldn't line up with the ruler or be shared by two clips. It also
leaves out extra/data_table, since registers are bars on the timeline, and an answer is a short list
in a fixed order.
