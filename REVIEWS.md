# Reviews

## 2027-01-09, at 753e101

Two bugs, both seen in Chromium. The totals below are the claimed, supported, corroborated and disputed years, and claims are stated as fact.

### Bugs

**1. Choosing "Relied on" with the arrow keys swaps out a link, and a repeat becomes a witness.**

- Input: three originals. Register (1970): Cole 1940–1945. Letter (1974): Baron 1950–1968. Invoice (1985): Marsh 1975–1985. Sale (2000) is under Register, also relied on Letter, and gives Baron 1950–1968. The totals are 36, 36, 0 and 0. Edit Sale, put the focus on "Relied on" without opening its list, press Down twice to reach Invoice, and Save.
- Right answer: Sale relied on Invoice and Letter, and the totals don't change, as happens when Invoice is picked in one step. README.md says that nesting a source elsewhere, "by a drag or in its form, keeps what it also relied on", and SPEC.md that repeating a claim never adds an independent witness.
- What it did: Sale relied on Invoice and Register. Its link to Letter is gone, and the one to Register, which was to be replaced, is kept. The totals are 36, 36, **19** and 0, so Sale corroborates the letter that it repeats. There's no warning, though the entry under "Also relied on" changes in the form, and Sale is then listed as possibly a copy.

**2. "Remove them" takes a source that its question neither counted nor named.**

- Input: Letter (1974), Catalog (1990) under it and Sale (2000) under that. Register (1995) is an original, with Draft (2020) under it. Press Remove on Catalog, and leave the question open. In another tab, add Catalog to Draft's "Also relied on", and save. Back in the first tab, press "Remove them".
- Right answer: Draft doesn't go unless the person has been told that it will. README.md says that the question "counts them all, and names each that's nested under a source that stays". Asked afresh, it does say "its 2 copies", and names Draft.
- What it did: the question still read "Remove “Catalog” and its 1 copy?" and named nothing, though the row behind it already showed the new link. Draft was removed from under Register, with no message in either tab. Undo in the first tab brings it back, until a reload or another tab's change.
- A tab that has missed a save (simulated with `is_heard: false`) asks nothing at all: removing a source that it shows with no copies also took the copy that had been nested under it since.

### For the owner to decide

Each of these was tried. README.md allows them, but they could hurt a user.

- **Doubt gets round the refusal of "Remove only this one".** Letter (1974) gives Baron 1950–1968, and Catalog and Sale under it repeat that. Doubt both copies, and remove only Letter. "Most worth checking" then says of each that clearing it would restore 19 years. Clear both, and the totals are 19, 19, 19 and 0: the false corroboration that the refusal is there to stop. Should a doubted copy block the removal too?
- **Taking a claim out of a source makes witnesses of its copies, with no warning.** With those three sources and only Letter doubted, 0 years are supported. Take the Baron out of Letter's form, and 19 are. A lone removal with that effect is refused.
- **The refusal stops both of the ticket's own uses, if a copy repeats a claim that began in the source.** That's README.md's open question. For a catalog entered twice, nesting it under its twin first does work, but the message doesn't suggest it. Its first advice is to take the claim out of the copies.
- **Hyphens that look the same make two owners.** Letter is doubted and names "Saint-Ferriol" for 1950–1968. Its copy has that name with a non-breaking hyphen (U+2011), as pasted text may. All 19 years count as supported. U+2010 makes another owner too, as does ´ for an apostrophe.
- **Two owners who each have only the same one year are taken for a sale.** One original gives Baron 1970, and another Cole 1970. No dispute or contradiction is shown.
- **"None among the sources that you don't doubt" can be untrue as worded.** Catalog repeats Baron 1950–1968 from a doubted letter, and Register gives Cole 1955–1960. Neither is doubted, yet "Contradictions" says that. It's Catalog's claim that is in doubt.
- **A tally that hangs also hangs the next visit.** With 200 witnesses on 80 originals saved in the object that opens, the page hadn't loaded after 90 seconds, so no other object could be reached. The ticket wants no limit on the search, and real work is unlikely to be so tangled.

### What else was tried, and held

- The built page against a model written for this review, on 200 random outlines with links, doubts and tied dates: the totals and tallies, and 197 lone removals (141 made and then undone, 56 refused), with what was saved after each.
- Files that are cut short, or have a cycle, a repeated id, huge or negative ids, repeated links or a byte order mark. Names with combining accents, ligatures, ß and Greek capitals.
- Double presses, Undo's keys behind a dialog, repeated Escapes in a form, and 150 random steps.
- Full storage, in one tab and in two. If another tab saves meanwhile, the first can't save even once there's room, but it keeps its work on the screen and goes on warning.
- A chain of 120 long titles at 1360 and 390 pixels. With 300 sources of six claims each, a load and a lone removal each took under half a second.
