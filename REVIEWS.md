# Reviews

## 2027-01-09, at 753e101

Two bugs, both seen in Chromium. The totals below are the claimed, supported, corroborated and disputed years, and claims are stated as fact.

### Bugs

**1. Choosing "Relied on" with the arrow keys swaps out a link, and a repeat becomes a witness.**

- Input: three originals. Register (1970): Cole 1940–1945. Letter (1974): Baron 1950–1968. Invoice (1985): Marsh 1975–1985. Sale (2000) is under Register, also relied on Letter, and gives Baron 1950–1968. The totals are 36, 36, 0 and 0. Edit Sale, put the focus on "Relied on" without opening its list, press Down twice to reach Invoice, and Save.
- Right answer: Sale relied on Invoice and Letter, and the totals don't change, as happens when Invoice is picked in one step. README.md says that nesting a source elsewhere, "by a drag or in its form, keeps what it also relied on", and SPEC.md that repeating a claim never adds an independent witness.
- What it did: Sale relied on Invoice and Register. Its link to Letter is gone, and the one to Register, which was to be replaced, is kept. The totals are 36, 36, **19** and 0, so Sale corroborates the letter that it repeats. There's no warning, though the entry under "Also relied on" changes in the form, and Sale is then listed as possibly a copy.

**2. "Remove them" takes a source that its question neither counted nor named.**

- Input: Letter (1974), Catalog (1990) under it and Sale (2000) under that. Register (1995) is an original, with Draft (2020) under it. Press Remove on Catalog, and leave the question open. In another tab, add Catalog to Draft's "Also relied on", and save. Back in the first tab, press "Remove them".
- Right answer: Draft doesn't go unless the person has been told that it will. README.md says that the question "counts them all, and names each that's nested under a source that stays". Asked afresh, it does say "its 2 copies", and names Draft.
- What it did: the question still read "Remove “Catalog” and its 1 copy?" and named nothing, though the row behind it already showed the new link. Draft was removed from under Register, with no message in either tab. Undo in the first tab brings it back, until a reload or another tab's change.
- A tab that has missed a save (simulated with `is_heard: false`) asks nothing at all: removing a source that it shows with no copies also took the copy that had been nested under it since.

### For the owner to decide

Each of these was tried. README.md allows them, but they could hurt a user.

- **Doubt gets round the refusal of "Remove only this one".** Letter (1974) gives Baron 1950–1968, and Catalog and Sale under it repeat that. Doubt both copies, and remove only Letter. "Most worth checking" then says of each that clearing it would restore 19 years. Clear both, and the totals are 19, 19, 19 and 0: the false corroboration that the refusal is there to stop. Should a doubted copy block the removal too?
- **Taking a claim out of a source makes witnesses of its copies, with no warning.** With those three sources and only Letter doubted, 0 years are supported. Take the Baron out of Letter's form, and 19 are. A lone removal with that effect is refused.
- **The refusal stops both of the ticket's own uses, if a copy repeats a claim that began in the source.** That's README.md's open question. For a catalog entered twice, nesting it under its twin first does work, but the message doesn't suggest it. Its first advice is to take the claim out of the copies.
- **Hyphens that look the same make two owners.** Letter is doubted and names "Saint-Ferriol" for 1950–1968. Its copy has that name with a non-breaking hyphen (U+2011), as pasted text may. All 19 years count as supported. U+2010 makes another owner too, as does ´ for an apostrophe.
- **Two owners who each have only the same one year are taken for a sale.** One original gives Baron 1970, and another Cole 1970. No dispute or contradiction is shown.
- **"None among the sources that you don't doubt" can be untrue as worded.** Catalog repeats Baron 1950–1968 from a doubted letter, and Register gives Cole 1955–1960. Neither is doubted, yet "Contradictions" says that. It's Catalog's claim that is in doubt.
- **A tally that hangs also hangs the next visit.** With 200 witnesses on 80 originals saved in the object that opens, the page hadn't loaded after 90 seconds, so no other object could be reached. The ticket wants no limit on the search, and real work is unlikely to be so tangled.

### What else was tried, and held

- The built page against a model written for this review, on 200 random outlines with links, doubts and tied dates: the totals and tallies, and 197 lone removals (141 made and then undone, 56 refused), with what was saved after each.
- Files that are cut short, or have a cycle, a repeated id, huge or negative ids, repeated links or a byte order mark. Names with combining accents, ligatures, ß and Greek capitals.
- Double presses, Undo's keys behind a dialog, repeated Escapes in a form, and 150 random steps.
- Full storage, in one tab and in two. If another tab saves meanwhile, the first can't save even once there's room, but it keeps its work on the screen and goes on warning.
- A chain of 120 long titles at 1360 and 390 pixels. With 300 sources of six claims each, a load and a lone removal each took under half a second.

## 2027-01-09, a second review, at 49b09bd

The code is the same as above, so that review's bugs stand. This one looked at dragging, touch, the form's fields, files and printing. It found three more bugs, all seen in Chromium on the released site. The totals are as above.

### Bugs

**3. On a phone, a source that's dropped on the top half of an original's title becomes an original, and a repeat becomes a witness.**

- Input: Letter (1974), Catalog (1990) under it and Sale (2000) under that, each giving Baron 1950–1968. The totals are 19, 19, 0 and 0. At 390 pixels wide, drag Sale with a finger, and let go on the word "Letter", 2 pixels above its middle.
- Right answer: Sale is under Letter, and the totals don't change. The page says "Drag a source onto the one it relied on", and that's what the same drop does with a mouse at 641 and 1360 pixels.
- What it did: Sale became an original, and the totals are 19, 19, **19** and 0. There's no message, only a line above Letter's row during the drag. A mouse does the same at 390 and 640 pixels. Where the original has no copies, a drop on the bar of its claim does it too.

**4. Save drops a source that's typed in "Also relied on" but not picked, and a repeat becomes a witness.**

- Input: two originals, Register (1970): Cole 1940–1945, and Letter (1974): Baron 1950–1968. Add Sale (2000) under Register. Type "Letter (1974)" in "Also relied on", and press Tab. Give Baron 1950–1968 as its claim, and Save. The field still reads "Letter (1974)", and looks just like "Relied on" above it.
- Right answer: the link is saved, with totals of 25, 25, 0 and 0, as when Enter is pressed in place of Tab. Or else the form says that it wasn't taken. README.md says that the form gives back what was put in.
- What it did: the form closed with no message and no link, and the totals are 25, 25, **19** and 0. The only signs are "This claim starts here" in the form, and Sale under "Possibly a copy" afterward. Pressing Save straight after typing loses the link too.
- If that text is all that was typed, a reload doesn't ask first, though README.md says that the browser asks "with something typed in a dialog".

**5. A double click on Save replaces another tab's change before the warning can be read.**

- Input: open Letter's form at 1360 pixels, and type the note "mine". In another tab, save the note "theirs" on Letter. Back in the first, double-click the middle of Save. Gaps of 80, 150 and 250 ms were tried.
- Right answer: the warning stays, and "theirs" is kept until the person has seen it and chosen. README.md says that an edit keeps another tab's change "unless the person has been warned".
- What it did: the warning showed only between the two clicks. The form closed, and the note is "mine" in both tabs, with no message in either. The other tab's Undo is cleared. This tab's Undo brings "theirs" back until a reload, but nothing says that it's needed. A source that the other tab had removed comes back in the same way.

**Also, like bug 2: the question before an object is deleted goes stale.** Open "Delete this object…" on an empty object, and add a source to it in another tab. The question still reads "Delete “Vase 1” and its 0 sources?", and Delete takes that source too.

### For the owner to decide

- **At full width, too, half of each row doesn't nest.** A drop on a row's top or bottom quarter makes the source that row's sibling, with no message, unless it's the bottom of an open branch. In the example, drag Marlowe's spring sale to 9 pixels above or below the middle of the Lindqvist register's row. It becomes an original, and the totals go from 99, 64, 23 and 4 to 99, 88, 44 and 4. So they do if it's let go on the key under the outline. Rows are in order of date, so a drop between them never reorders. Should a drag that makes an original say so?
- **An opened file can't be told from the object that it was downloaded from.** Both have the same title in "Objects", and no message says that a second was added. The wrong one could be edited or deleted.
- **The report leaves out the lot.** The example's has its title, but not "Lot 42". Nor does its "Claims" mark those that are in doubt, as the page does. Their source is listed under "Doubted", at the end.
- **An object with a very long title wasn't downloaded.** With 300 Latin letters, or 240 characters of Greek, the browser canceled the download, and the page said nothing. That was Chromium on Linux with no window, and one with a window may ask for another name.

### What else was tried, and held

- About 8,000 random clicks, keys and drags in two tabs, with no exception and no unreadable work. In the 81 saves that were checked, the title, "Relied on", claims and note were stored as the form showed them.
- A tab that was frozen, or that came back by the Back button, after another's change. Moves by the keys, and drops on the findings or the lanes.
- Thai, Arabic, Persian, German and Turkish locales, and today's date in the first and last time zones. Typing with an input method. Titles, names and notes with half a surrogate pair, a NUL, a direction mark or HTML.
- Downloads with slashes and quotes in the title, each opened twice at once. A window of 667 by 320. Printing 300 sources, for which every row is drawn.
- 300 objects of 20 sources, 100 sources that span up to 900 years, and 136 witnesses on every pair of 17 originals: a load or a doubt took half a second at most. With 120 sources that each relied on all before them, it took just over a second.
