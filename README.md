# Shifting Parish Boundaries

A family could stay in one Irish townland while the parishes and registration districts moved
around it. This page is an editor for a map of those moves. For a birth, a marriage or a death
that's known only roughly, it lists which books to search, which years to read in each, and which
years have no register.

It opens on a made-up barony. Press **Play** or drag along the ruler, and the borders redraw. To
make your own, choose **New**, and then:

1. **Sketch** each townland as a rough loop, over a scan of an old map if you have one. Without a
   pointer, go to **Draw with the keys**, and use the arrows and Enter.
2. **Split or transfer** puts townlands in a district from a given year. A new name founds one.
3. **Trim** a clip on the timeline by dragging its end, or click it to type the years.
4. **Add a register** for each book that survives, and tick what it records.
5. **Find a birth,** a marriage or a death, and copy the answer as a checklist.

To correct a district's name, colour or kind, click its name in the map's key.

There's no server. The atlas is saved in the browser, and **Download** keeps it as a file.

**An atlas from before clips could have no end** opens with its years as they are, since nobody can
tell whether its 1919 was meant. To take the end off a clip, click it, blank **Last year**, and save.
Do that to a townland's last clip of each kind, since any later ones give way.

**An atlas from before registers said what they record** gives the same answers as it did. Its
searches are births, and its registers record births alone, whatever their titles. Each is marked
"births assumed" on the timeline, in the answer and in the checklist, until its form is saved.

    stet run --watch    # serves it at http://127.0.0.1:8080
    stet test           # some of the tests need Chromium
    stet prove
    stet release        # writes the site to site/dist

It's written in Stet, whose pages are experimental. It has only been tried in Chromium.

## Limits

- **A date at which nothing changes isn't remembered.** So "back to A in 1870" can only be entered
  after "to B in 1850".
- **Changes at the timeline's edges aren't listed.** A district that begins in 1800, or a clip that
  ends in 1919, is in the list of changes only once the timeline has grown past that year.
- **Only case, apostrophes and spaces are overlooked in a name.** Any other difference, such as "St."
  for "St", an accent or a missing apostrophe, makes another name. So typing "St. Mary's" for
  "St Mary's" founds a new parish, as the form warns.
- **A hand-edited file isn't checked for everything.** A townland with no ground opens and can be
  searched, but can't be sketched without deleting it and its clips. A misspelt field that's optional
  is ignored. A file whose `next_id` is just under 2^62 opens, but after more entries its download
  doesn't.
- **A browser that's killed can lose its last minute of saves.** It has no lock for them either, so
  if two tabs save within a few milliseconds, one edit can be lost.
- **An earlier build doesn't know about events.** If a tab that's still running one saves the atlas,
  its searches become births and its registers "births assumed". So reload any that are open.
- **Names on a crowded map can touch.** A district's name keeps clear of its own townlands' names
  where there's room, but takes no account of its neighbours'.
- **A traced picture isn't saved.**
- **An Extend loop that starts on the very edge of a townland** can be taken as starting outside it,
  and can grow its neighbour.
- **After the timeline's scale changes under a focused handle,** the first arrow press can move it by
  several years, or by none.
- **When all of a district's sketched townlands move to a new one,** it's said to become that one,
  even in an atlas of one townland.
- **Clearing the browser's data** turns an open tab into the example.
- **A large split's caption** covers part of the map.

## The rules

- A townland belongs to at most one district of each kind in any year.
- Every register that overlaps the place and the possible dates is listed for just those years, among
  either the numbered books or the other registers, and never both.
- A possible year is a gap exactly when no register that records the event covers the townland that
  year.
- A register that doesn't record the event makes no difference to a search's books, gaps, "Worth a
  look" or struck-out list.
- A townland's or a district's whole name, however its apostrophes and spaces are typed, means that
  one and no other.
- Every atlas that opened before still opens, with the same clips, registers and searches.
- Scrolling, tapping or clicking on the timeline never changes a date that was entered.
- Adding, changing or deleting a register or a search never changes which district a townland is in.
- The same transfers, registers and searches give the same books and gaps, whether the transfers were
  entered before the rest or after.
- A book is struck out only if, in every possible year that it covers, the townland is entered in
  another district of that kind, and hasn't only just left the book's.
- An accepted transfer changes at least one year for every townland in it.
- After its kind is changed, a district has the same townlands in the same years, and the same
  registers.
- Changing a district's kind changes no other district's clips or registers, no ground and no search's
  entries.
- Neither a failed save nor an unreadable one erases saved work without its owner's say.

Where the brief is silent, this is what was decided.

- **Years are whole,** from 1500 to 2099, and a span includes both ends. A transfer in 1860 puts all
  of 1860 in the new district. The timeline shows 1800 to 1919, and grows to hold what's entered.
- **A register records** one or more of births, marriages and deaths. Baptisms count as births, and
  burials as deaths. A book whose events cover different years is entered once for each.
- **A search is for one event,** and a new one starts as a birth. So does one that's opened by
  "Another event for this person", which takes the name and the townland. The two aren't linked
  afterwards, so correcting one doesn't correct the other.
- **Only registers of the event** are numbered, worth a look or struck out. The rest that overlap the
  place and the possible dates are under "Other registers for this place and time", in the same
  order as the books, and have no box to tick in the checklist.
- **The map's hatching, its key and the townland's panel** count only registers of the chosen search's
  event, or of births if there's no search.
- **Saving a search's form** takes the map to its first year, if the map's year is outside the
  search's. Choosing a search, or adding one, always does. Opening a file may leave the map outside
  the chosen search's years.
- **A register overlaps the place** in the years when the townland was in its district. One that
  covers some of the possible years, but is from a district that the townland was in only at other
  times, is struck out under "Right years, wrong district", unless it's worth a look. Its title is
  followed by the years that it was entered with, in brackets, which tells a book's parts apart.
- **A register is worth a look** for each possible year that it covers when the townland isn't in its
  district, but either was there the year before, or has no district of that kind entered for the
  year and is there at some other time. That list comes after the gaps, on the page and in the
  checklist. It closes no gap, and the summary doesn't count it.
- **A gap is a year with no register of the event from either kind of district,** including a year
  when the townland is in no district. The page says which it is, and gives the years for which each
  district has no register, and those for which no district of a kind is entered.
- **The newer clip wins.** Others of its kind are cut back to make room. Where two clips meet,
  dragging moves both ends, and a drag always leaves a clip one year.
- **A townland's name that's typed into a transfer** counts without being picked from the list. Any
  other text there stops the transfer.
- **Enter takes the townland whose whole name is typed,** which is listed first, and adds no other if
  that one is in the field already. For part of a name, it takes the first in the list.
- **A transfer with no last year** lasts until the townland's next change of that kind, and has no
  end if there's none. Leaving a district is a change, so a transfer made within a clip that ends in
  1919 stops there too.
- **A transfer that would change no year** for one or more of its townlands is refused, and none of
  them moves. The form names each one.
- **A clip with no end** reads "from 1864", and runs to the timeline's edge. The timeline grows only
  to show its first year. Saving a clip with its last year blank gives it no end, and later clips
  give way. The form for a track's last "+" starts with that field blank.
- **A last year that's typed or dragged is kept,** even 1919 or 2099, unless the townland is in the
  same district the next year, when the two clips join. Dragging the edge of a clip with no end gives
  it a last year, unless it's let go where it began.
- **A district whose kind is changed** is as if it had been entered as that kind, and keeps its place
  in the order of entry. The years that it leaves on the old kind's tracks are empty. The map turns to
  the new kind, in the same year, and Undo doesn't turn it back.
- **A change of kind is refused** if one of the district's townlands is in a district of the new kind
  in any of the same years, since one of the two would have to lose them. The form names each such
  townland, with the other district and the years. It's also refused if the new kind has a district
  of that name, and the two aren't merged.
- **The list of changes is read from the clips.** A district is founded in the first year that any
  townland on the map is in it.
- **A townland's shape is the same in every year.** A Sketch loop that's at least a third on open
  ground stops at its neighbours, and any other is carved out of them. Only Sketch stops at its
  neighbours, and Extend takes all the ground in its loop. No stroke can wipe out a townland.
- **Two spellings are one name** if they differ only in case, in straight or curly apostrophes
  (' ‘ ’), or in spaces at the ends. Any run of spaces, no-break ones included, counts as one space.
  A name keeps the spelling that it was entered with.
- **Names can't repeat** among townlands, or among districts of one kind. If one does in an atlas
  that an earlier build saved in the browser, the later of the two is numbered, as in
  "Kilbrannan (2)", and they aren't merged. The same goes for a file, if the two differ in their
  apostrophes or in the spaces between their words. A file whose names differ only in case or at
  their ends is refused, and the page says which name it is.
- **A press on a handle** is a click while it stays within 8 pixels of where it began, or 4 for a
  mouse, and opens the clip or the register that's under it. A finger that first goes beyond that
  more up or down than sideways scrolls, and changes nothing wherever it goes next. Any other press
  is a drag, which can come back to any year. A pen counts as a finger.
- **A drag is dropped** if Undo or another tab moves that end, or the clips beside it, before it's
  let go. An arrow key goes on with the same change after it closes a hole, and stops if two clips
  join.
- **A form is refused** if another tab has changed what it was filled in from. It stays open with
  what was typed, and has to be opened again.
- **A tab that has failed to save** keeps its changes on screen and in **Download**, and tries again
  at its next edit. Once another tab has saved, it says so and writes nothing more, even if that
  edit is undone. A reload shows the other tab's atlas.
- **A save that can't be read** is offered as a download, exactly as it was stored, through edits and
  reloads, until it's discarded and that's confirmed. If there are several, each has its own warning.
  While there's no room to keep one beside the open atlas, edits aren't saved, and the page says so.
- **Clips of one district that meet** in a file are shown and edited as one.
- **Undo** goes back 200 steps, until a reload or an edit in another tab.

## What's proved

These hold for every input. All but the last are about the functions in site/src/rules, which work
out the answers and make the edits. That the page hands them what was entered, and shows what they
return, is only tested. So are a form's own reasons to refuse, and that each function finishes.

**Of every atlas** (history.stet and atlas.stet)

- A townland is never in two districts of one kind in the same year.
- No clip, register, search or piece of ground points at a district or a townland that isn't there.
- No two townlands have the same name, nor do two districts of one kind. Which spellings count as
  the same is only tested.

**Of the search** (search.stet)

A register or a book here is one entry. If a book is entered in parts, each part is judged alone. So
its title can be listed twice, or be listed for one part and struck out for another.

- Each entered register is listed for every possible year that it covers while the townland was in
  its district, and for no other. It's among the numbered books if it records the event, and among
  the other registers if it doesn't, and never both.
- Neither list has a register twice. Both are in order of the first year to read, and then as entered.
- A register records just the events that are saved with it. One from an older atlas records births
  alone (districts.stet).
- A possible year is in a gap exactly when no register of the event covers the townland that year. So
  each possible year is in a gap or has a numbered book, and never both.
- The gaps, and each book's years, are in order. Years in a row are given as one span, and no year is
  given twice.
- "Worth a look" has just the registers and years that its rule above describes. Each is there once,
  in order of its first such year and then as entered, and none of them is struck out.
- "Right years, wrong district" has just the registers that its rule above describes. In every
  possible year that one covers, the townland is in another district of that kind, and wasn't in the
  register's district the year before.
- Registers that don't record the event make no difference to the gaps, or to which books and years
  are numbered, worth a look or struck out. That the struck-out list keeps its order is only tested.

**Of registers and searches** (atlas.stet)

- One that's added or changed is kept as it was entered, and one that's deleted is gone. The others
  stay as they were, and so does the rest of the atlas, including every clip.
- An edit is refused only if the entry, its district or its townland isn't there, and then nothing
  changes.

**Of clips** (atlas.stet and cuts.stet)

- Laying a clip puts the townland in that district for those years. Clearing years, or deleting a
  clip, takes it out for just those. Deleting a clip never takes a year from another district.
- A transfer moves each of its townlands for just the years given or, with no last year, for every
  year until its next change, up to 2099. The timeline, the registers and the searches play no part.
- An accepted transfer changes at least one year for every townland in it, and a refused one changes
  nothing.
- A drag changes the district for just the years that it passes, and never wipes out a stay in a
  district. Dragging the edge of a clip with no end takes off all its later years too, but
  recognising that the clip has no end is only tested.
- Every change of district on the timeline can be dragged, and only the change on either side, or
  the timeline's edge, limits how far.
- Each of these leaves alone the townland's other years, its other kind of district, every other
  townland, and all ground, districts, registers and searches.
- An edit is refused only if the townland or the district isn't there, the clips are no longer as
  they were shown, or a transfer would change no year for one of its townlands. That a clip can be
  deleted isn't proved if it has no end, or ends in 2099.

**Of townlands and districts** (atlas.stet)

- No stroke wipes out a townland. Adding or renaming a townland or a district changes no clip,
  register or search.
- A new townland gets just the ground that it's given, and all other ground keeps its owner.
- Deleting a townland leaves the others with all their ground and clips, and keeps its searches, with
  no place. Deleting a district takes only its own clips and registers.

**Of changing a district's kind** (atlas.stet and history.stet)

- It has the new kind, name and colour, and the same townlands in the same years. Each of its clips
  keeps its years, and one with no end still has none. It's gone from the old kind, and no other
  district takes the years that it leaves.
- It has the same registers, with all else about them as it was, and they're in the same order.
- Every other district keeps its name, colour, clips and registers, and no ground or search changes.
- The change is refused exactly when the district isn't there, the new kind has a district of that
  name, or one of its townlands is in a district of the new kind in one of the same years. Then
  nothing changes.

**Of what the page is drawn from** (stretches.stet, layer.stet and atlas.stet)

- A townland's track has each year once, with the district that it was in, if any.
- The map is given each townland's district for the year, and is told exactly which districts have a
  register of the event for that year.
- The timeline's years include every year that was entered.

**Of opening an atlas** (reading.stet)

- An atlas opens with the ground, townlands, districts, clips, registers and searches that were
  read, and no two are merged. Only the names of townlands and districts can change, and then none
  repeats. Which ones are numbered is only tested, as is turning an atlas into text and back.
- A file is refused exactly when it can't be read as an atlas, its `next_id` is 2^62 or more, or two
  names differ in no more than case and the spaces at their ends.

**Of the page** (app.stet)

- The page changes what the browser holds in just two ways: it saves the atlas, and it discards an
  unreadable save once that's confirmed. That it discards the right one, and that saving the atlas
  doesn't erase one, are only tested.

## What's checked as it runs

Whenever an atlas is read from a file or from the browser, it's checked for the first two rules of
every atlas, and refused if it breaks one.

## What's only tested

Everything else, which includes:

- that the page hands the search the right townland, event and years, and shows and copies its answer.
  This is compared with a year-by-year answer, on generated atlases, and so are the years after a
  struck-out title, and those that a gap says have no district;
- that a register is saved with the events that were ticked, and that the wording and the map follow
  the chosen search's event;
- that an older atlas's searches are read as births, and where "births assumed" shows and when it goes;
- the year that the map goes to;
- that the example's names are apart on the map, at three widths of screen;
- which end of a clip a handle moves, the years and townlands that the pointer, a key or a form hands
  to a drag, a clip or a transfer, and that the clip form deletes the old clip as it lays the new one;
- which townland Enter takes in a transfer;
- that a press on a handle is rightly taken for a click, a scroll or a drag, and that only a drag
  changes a date. The finger is Chromium's emulation of one, and a pen hasn't been tried;
- which townlands a refused transfer or change of kind names, and the years that the latter gives;
- that a district's form hands over the kind that's chosen and turns the map, and that the district
  keeps its place in the key, so that the atlas is as if it had been entered as that kind;
- that a form or a drag gives way to another tab's edit;
- that a clip with no end is told from one that ends in 2099, can be deleted, and doesn't lengthen
  the timeline;
- that clips which meet are joined;
- that the books and gaps don't depend on whether the transfers were entered first;
- that a stroke or a name is refused only for a good reason, that a sound file can be read, and which
  names are numbered;
- which ground a loop takes, and the map's borders, colours and hatching;
- the sentences about changes, the summary, and the reasons that are given for a gap and for a book
  that's worth a look;
- saving, including failed and unreadable saves;
- undo, files, older atlases, two tabs at once, and gestures that are interrupted.

The ellipsis in the chart and the dark theme were only checked by eye.

## The code

| In site/src | |
|-|-|
| rules/ | Types and plain functions, with no vars or views. Start with history.stet and search.stet. |
| state/ | The open atlas with its undo, the playhead, the selection and the pen. |
| views/ | What's drawn, with each view's styles and page tests beside it. |

It uses Stet's look, icons, panes, zoomable, undo, uploads, dialog, toasts, tabs, menus, tooltips,
shortcuts and combobox. The trim handles are the divider from extra/panes. Two parts might have
fitted, and were left out:

- **widgets/range_slider,** for a span of years. Its thumbs each take up room on the scale, so they
  wouldn't line up with the ruler, and two clips couldn't share one.
- **extra/data_table.** Nothing here is a table: registers are bars on the timeline, and the search
  is a short list in a fixed order.
