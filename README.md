# Who Is Repeating Whom

Six catalogs may say that a vase belonged to an old collection while all repeating one dealer's letter. This page is for the researcher who has to find that out. It nests an antiquity's sources under those they copied, and reduces its ownership history to the years that have independent support.

It's written in Stet, and runs in the browser with no server. Stet's pages are experimental, and this one has only been tried in Chromium.

    stet run --watch    # serves it at http://127.0.0.1:8080 (needs Node 22.15 or later)
    stet test           # runs the tests, of which the page's need Chromium
    stet prove          # proves the claims
    stet release        # writes the site to site/dist

## Using it

It opens on an invented example. Press the **?** beside the dealer's letter, and 21 years of its history go. For your own work, press **New object**.

1. **Add a source**, with its date and who it says owned the object, when, and how confidently.
2. **Nest it** under the source that it relied on, by dragging or with "Relied on" in its form. If it drew on others too, add them under "Also relied on". **Add a copy** begins a new source with the claims of the one that's open.
3. **Doubt** a source. The timeline is redrawn, with its gaps, its contradictions and the sources most worth checking.

Below the outline, each claim is followed from where it first appears through each retelling that dropped a "said to be" or a "circa", or added years. Work is saved in the browser, and the last 100 changes can be undone until the page is reloaded. A browser that's killed can lose the last minute of saves. An object can be downloaded as a file, or copied as a plain report.

## What counts as a witness

- **"Above" a source is all that it relied on,** by any route and at any distance. It has one place in the outline, but the source that it's nested under counts no more than those that it also relied on.
- **A copy is a witness only to an owner whom no source above it names,** as a sale catalog is to its own consignor. Years that it adds to an inherited claim have no support, even if it knew them at first hand. If it did, enter that knowledge as a separate original.
- **Two witnesses are independent if they share no original.** So two copies of one original are one witness, even on a claim that the original didn't make. Two originals stay independent though a later source cites both. An owner's tally is the most witnesses of which no two share an original.
- **One witness is independent support,** however hedged its words. Years in which two of one owner's witnesses are independent are shown apart, as corroborated. Years on which witnesses disagree still count as supported, and are shown apart too.
- **A repeated claim was taken from the nearest source that names its owner,** on each route that has one. It's in doubt if its own source is doubted, or if it's in doubt in every source that it was taken from.

## The rules, and what's proved

The proofs are about the functions in site/src/rules/, for any outline. They take owners as already matched by name, and say nothing of a call that panics or runs out of memory. What's proved of a change is what it does if it's accepted. That the page gives those functions what was typed or pressed, and shows and saves their answers, is only tested.

Below, a *link* says that one source relied on another, and *testimony* is what a witness claims. An owner's *count* is their number of independent witnesses in one year, and their *tally* is the number whichever years they speak for. Two owners are *seller and buyer* if one's last year is the other's first.

**Repeating a claim never adds an independent witness.**

- Proved: the witnesses to an owner are just the undoubted sources that name that owner when nothing above them does. Adding a source which repeats an owner, anywhere in the outline, changes neither that owner's tally nor their count in any year. One original and its copies never make two witnesses.
- Proved: an owner's count in a year, and their tally, is the most witnesses of which no two share an original. The tally is never below the count in any year, and equals it in a year that all of that owner's testimony covers. It's 0 just when the owner has no witness, and 2 or more just when two of them share no original.
- Proved: adding a link, nesting an original under another source, or removing a source with its copies makes no new witness, and raises no count or tally. Other changes can, with no warning: moving a copy out from under its source, taking a link out, or taking a claim out of a source that was copied.
- Checked on every call: "Remove only this one" is refused if it would make a new witness, or raise a count or a tally, either with the doubts as they are or with every doubt cleared. That check is proved exact. It's also proved that a removal which passes it leaves every repeat a repeat, so no later doubt or clearing can make one a witness. Counts aren't compared for any other mix of doubts.
- Only tested: matching owners by their names, on names that are drawn in any case, spacing and apostrophes, and with each invisible character.

**Which of its sources a copy is nested under changes no count.**

- Proved, when a copy is moved under another source that it already relied on: the timeline has the same years and the same four totals, no year of the strip or of an owner's lane changes its standing, and each owner's count and tally stay the same.
- Only tested: that such a move is always accepted.

**Earlier work opens with the same counts.**

- Proved: where each witness has one original, the count is the number of different originals, as it was before a source could rely on several.
- Only tested: that work with no links reads as it did, and the rest of its findings.

**A source can't descend from a later one.**

- Proved: no outline can have a source below a later one, by any route and at any distance, or below itself. Nor can it have a link to a source that isn't there, or an original that also relied on another. That covers dragging, editing and opening a file. Adding one source to the end of an outline is refused only for one of those reasons, or for a repeated id.
- Only tested: that a move, a link or an edit is refused only if it breaks a rule, that "Remove them" or a merge never is, and that "Remove only this one" is refused only for the reasons under Smaller rules. Each of those builds the whole outline again, in an order that isn't proved.

**A change loses nothing else.**

- Proved: a drag changes only where that source is nested, and keeps all that it also relied on. Dragged under one of those, it keeps a link to its old parent. "It relied on that too" adds just that link. A merge changes only the two owners' names. None of these changes anything else, or adds a source. Saving one object leaves the others as they were.
- Only tested: which row a drop lands on, with a mouse or a finger, and that a drop anywhere else changes nothing.
- Proved: once a source has been added to the form's "Also relied on" or taken out of it, that holds just those that were chosen, less the one in "Relied on".
- Only tested: that "Relied on" does as one drag does, whichever entries were passed, that it neither loses a link nor brings back one that was taken out, and that text which wasn't picked stops a Save.
- Proved: "Remove them" takes just the source and all that descend from it. Each of those was counted by the question that it answers, and named if it's nested under a source that stays. Deleting an object takes no other object, and no source that its question didn't count.
- Only tested: that the words on screen are that question's, that it counts no more than would go when it's asked, and that it's asked afresh only when it has left a source out.
- Proved: "Remove only this one" takes that source and no other, and adds none. Each that's left keeps its title, kind, date, claims, note and doubt, and descends from just those that it did, less the removed one. Its direct copies take over its links, and no other source changes. Only those that were nested under it move, and they go under its parent if it had one.
- Only tested: that a removed original's copy goes under the highest source that it also relied on, and that each link is kept just once.
- Proved: saving an edit keeps what was changed in the form, and the source's doubt. It keeps what another tab changed in that source meanwhile, unless the person has been warned. A source that was removed doesn't come back without a warning. But a double click on Save can pass the warning about another tab's change before it's read.
- Only tested: that saving an edit leaves the other sources alone, though that's proved of the step that stores the source. Also, that the form warns only when it has to, and that the form, a file and the browser's storage give back what was put in. Each kind of change is also tested against another tab's save and deletion, to see that it's made to the newest work and in its own object.

**Doubting a source removes only the support that passes through it.**

- Proved: doubting changes nothing else in the outline, takes away that source's own testimony, and neither takes nor adds any other. So its copies never take its place. A claim counts as "in doubt" just when its source is doubted, or it was taken from others and is in doubt in every one of them. So it never is unless its source is doubted, or one above it that names the same owner is.

**The page never declares an object authentic.** It has no such verdict, and its summary always says so.

- Proved: a copied report ends with the same warning.
- Only tested: the words of that warning, and the rest, on an unbroken and corroborated history.

**The timeline and its totals say what stands behind each year.**

- Proved: the main strip has every year from the earliest claim to the latest source, once and in order. Each year has the right one of the six standings in the key.
- Proved: a year is disputed just when two different sources are witnesses to different owners in it, other than as seller and buyer. So the strip of an object with one source has no disputed year.
- Proved: each owner who is named has one lane. It shows the right standing for that owner in each year that's claimed for them, and is blank in the others. A dispute there needs one of its two sources to speak for that owner.
- Proved: the four totals are the numbers of years that some source claims, that have a witness, that have two independent witnesses to one owner and no dispute, and that are disputed. The last two together are never more than the supported years, nor those more than the claimed.
- Only tested: the order of the lanes, the list of gaps, and the words of the headline and the report.

**Every overlap of two owners is listed.**

- Proved: each year in which two claims that aren't in doubt give different owners, other than as seller and buyer, is in a contradiction between those owners. No other year is.
- Only tested: that it's listed just once, in order, and which sources are named on each side.

**A claim "first appears" where nothing is known to be earlier.**

- Proved: a source that begins a claim is marked "first appears" just when no source that names that owner is certainly earlier. So two of one date can both be.
- Only tested: which sources are listed as beginning it, and which retellings are followed and counted under each.

**A repetition across two lines of descent is pointed out.**

- Proved: a source is a possible copy just when a claim begins in it that has the very owner and years of a claim in an earlier source, and the two share no original. Where the dates can't tell, the higher in the outline counts as earlier. Of several such sources, it's matched with the earliest, and of equals the highest.
- Only tested: which of two sources is the higher, and that each one that's found is listed, and just once, on the page and in the report.

**A year with one witness is offered for checking.**

- Proved: a year whose only testimony is for one owner, and makes one witness, counts toward an entry under "Most worth checking" that names the source of that testimony.
- Proved: where several copies make that one witness, their entry has only years that rest on two or more of them and on nothing else. It names just the copies that testify in those years, and no two of those are independent. No year is in two such entries, and no two entries together would be one witness.
- Only tested: that a year isn't also counted for a single source, which entry it joins when two would do, the order of the entries and of their copies, their words, and the rest of what an entry for one source counts.

**A retelling is blamed for what it changed.**

- Proved: the years that it "adds" are just those that no source above it gave that owner. Unless all its years are new, it's said to drop a wording or a "circa" just when it's surer of some year than the nearest source that gave that year, on every route that has one. A claim that's copied word for word from any source that it relied on has no change noted.
- Only tested: which wording it's said to have dropped, the hedges of a claim whose years are all new, and the years that its row draws as "added in the retelling". Those are all that it has gained since the claim first appeared.

**A file gets no further than the form would.**

- Proved: a file that can be read, and keeps the rules above, is refused just when it has a blank title or a source that's certainly later than today. The fault that's reported is one that it has.
- Only tested: which titles are blank and what day it is, both as in the form, that a refused file adds nothing, and that such work still opens if it's already saved.

All else is only tested. On drawn outlines of up to ten sources, with links and without, slow models that follow each route check the strip, the lanes, the totals, the contradictions, the changes of wording, the trails, the sources most worth checking, the possible copies and every kind of edit. The contradictions are also checked for each way in which two spells, a copy and a rival can meet within four years. The offer of unreadable work is checked against a model in two tabs, for each pair of steps among damage, a change, a reload and a press. The page, its forms, files, saving and drawing have tests with answers worked out by hand. Long titles and names are measured in Chromium, on the page at 15 widths from 360 to 1920 pixels, and in its dialogs, menus and messages at two.

No quick way is known to find every tally, so it's searched for. A page with 100 witnesses to one owner, each drawn at random on up to four of 40 originals, redraws at once. With 200 on 80 it hung for over 30 seconds. Repeats cost nothing there, however many routes they came by. "Remove only this one" searches among doubted witnesses too.

Two rules are checked at run time, whenever a value is made or read from a file: a claim's years have four digits and are in order, and a source doesn't speak for years after its date.

## Smaller rules

- Owners are the same if their names differ only in case, in spaces (more, fewer or none), in a straight or curly apostrophe (' ’ ‘ ʼ), or in characters that can't be seen, such as a soft hyphen in pasted text. Names are shown with their spaces, and saved work is counted by this rule whenever it was written.
- Any other spelling is another owner until it's merged, even if it differs only by a period, a hyphen or an accent, or by Turkish İ for i or I for ı. It passes for a new claim, so the form says whether each claim is a repeat, and the pencil beside an owner merges two spellings.
- Claims are in whole years, with both ends included. Two owners may share the year of a sale, but any other overlap is a contradiction.
- A source's date is a year, a month or a day. 1974 is neither before nor after March 1974. A source can't speak for years after its date, and the form refuses a date that hasn't come.
- A count of years has a comma from 1,000 up, and a calendar year never does.
- The timeline runs from the earliest claimed year to the latest source. The dashed line is the 1970 UNESCO Convention, and affects no count.
- A source can also rely on any number of others, even one that's already above it, and each counts once. An original can't, so making it one is refused until they're taken out.
- A source that's dropped anywhere on another's row is nested under it, or the page says why it can't be. The row that will take it is outlined meanwhile. A drop on its own row, on one that's nested under it or anywhere else changes nothing, so no drag makes an original. The form and the keys can.
- Nesting a source elsewhere, by a drag or in its form, keeps what it also relied on. If it's nested under one of those, the two change places.
- In the form, only where "Relied on" ends up counts, and what's added to "Also relied on" or taken out of it by hand stands. If it ends on one of those, the source that takes that one's place is what "Relied on" was when the form opened, or when that one was added.
- While "Also relied on" holds text that hasn't been picked, other than spaces, Save is refused and says to pick a source or clear the text. Such text counts as something typed when the form or the page is left.
- "Copy the claims that it relied on" takes, from each of those sources, the claims about owners that the form doesn't have yet. A claim that two of them make in the same words is copied once.
- A source's row counts the others that it also relied on, and their rows are marked while it's selected. Its card and the report's "Relied on several" give first the one that it's nested under, then the rest in the outline's order.
- A contradiction names the sources that brought it in, and not their copies. A copy brings one in if it adds overlapping years, if it has them only from claims that are in doubt while its own isn't, or if it runs on through a year in which its source only met the other owner in a sale. So a retelling can be in one, and so can a source that contradicts only itself. Neither makes a year disputed. That takes witnesses in two different sources, whether or not they descend from one original.
- A copy drops a hedge if it's surer of some year than the nearest source that gave that year, on every route that has one. Wording and "circa" are judged apart, and where the routes' wordings differ, it's the surest that was dropped. If all its years are new, it's compared with the closest spell in each source that it was taken from.
- A claim that goes back to several sources is followed under each, and counts in each one's "Repeated by". The tally counts its source once.
- Sources are ranked by the years that rest on them alone, plus the years in which another witness disputes them. A doubted source is ranked as if it had been cleared.
- A year whose only testimony is for one owner, from two or more undoubted copies of which no two are independent, counts toward one shared entry. From the earliest on, each such year joins the first entry for that owner with which it still makes one witness, or else begins another. An entry names the owner and the copies that testify in its years, in the outline's order, and is ranked by those years. On a tie, such entries follow the single sources, in the order of their highest copies.
- Two sources are in different lines of descent if they share no original. A source is listed under "Possibly a copy", on the page and in the report, if a claim begins in it with exactly the owner and years of any claim in another line. The other source has to be certainly earlier, or higher in the outline where the dates can't tell. Of several, it's the highest that no other is certainly earlier than. The list is in the order of the sources' ranks, and neither doubt nor wording keeps a source off it. Being listed changes no count. An original is offered "Nest it there", and a copy "It relied on that too".
- A source with no copies is removed without a question. Otherwise "Remove them" takes all that descend from it. The question counts them all, and names each that's nested under a source that stays. What's nested under a named one goes with it.
- If another tab has since added a source that a question would have to count or name, "Remove them" or "Delete" takes nothing, and the page asks afresh. So does "Remove" on a source that has gained its first copy in a save that this tab missed. If the source has already gone, the page says so.
- "Remove only this one" takes just that source, with its claims and its note. Each source that relied on it directly then relies on all that it relied on, once each. No other source is lost or changes its title, date, claims, note or doubt, and each descends from just those that it did, less that one.
- A copy that was nested under it moves to the source that it was nested under. If it was an original, the copy goes under the highest of those that it also relied on, as the outline stood before, or with none becomes an original. A source that had it under "Also relied on" stays where it is.
- That removal is refused if the source has gone meanwhile, if a copy would become a witness to a claim that it only repeated, or if an owner's tally, or their count in any year, would rise. It's also refused whenever it would be with every doubt cleared, so not even a lone or doubted copy takes its source's place. The message names the owner. To remove a source that was entered twice, nest it under its twin first.
- Sources at one level are in order of date. A title stays readable at any depth, since the rows stop indenting after five levels. From the sixth level on, where rows all have the same indent, each says which source it's under, and wraps both titles to show them whole.
- However long a title or a name is, it covers no other text and doesn't widen the page, at any width from 360 pixels up. It wraps, except in a field or in any other row of the chart, which cuts it short. A name over a bar stops where the source's next bar begins, and of bars that begin together only the longest is named.
- "Most worth checking", "Possibly a copy" and "Contradictions" fold after three entries.
- Tab reaches the name of each row of the timeline, which then lists that row's years.
- A file is refused if a source's date hasn't come, by the form's rule, or if the object's title or a source's is blank. The message gives the first such fault. Work that's already saved in the browser opens whatever its dates and titles, and whatever the clock says.
- An opened file becomes a new object. An Undo or a Redo opens the object that it changes, or names the one that it removes.
- If the saved work can't be read, no object opens, and the page shows the example under a warning. "Download the unreadable work" gives that text unaltered. It's offered in every tab, through changes and reloads, until it's pressed. If work was damaged more than once meanwhile, each text is a file. The browser keeps them even then, under "shelf.unread".
- A change in another tab clears this tab's Undo. A form saves only what was changed in it. If another tab has changed the same part of that source, or removed it, the form says so and takes a second Save. A source's date and its claims are one part, and so are "Relied on" and "Also relied on". Of two new titles for an object, the later stands.
- The browser asks before the page is left with something typed in a dialog, or after a save has failed.

## The code

- site/src/rules/ has the rules, as plain functions. Begin with outline.stet and witnesses.stet, which have the main claims. routes.stet finds the nearest source on each route, independence.stet searches for the tally, removal.stet takes out one source and keeps its copies, and question.stet holds "Remove them" to its question. The longer lemmas are in its proofs/ folder, and drawn.tests draws outlines for the models.
- site/src/desk.stet has the state, site/src/unreadable.stet keeps track of damaged work, and site/src/views/ draws them.
- saved/ records the types that are saved, and proofs/found/ the proofs that took a long search.

It uses Stet's look, icons, tree_view, sortable's dragging, undo, uploads, dialog, menus, toasts, tooltips, combobox with its MultiSelect, and shortcuts. These were left:

- data_table, since the rows here are a tree and a chart on one axis, and the findings are short sentences.
- sortable's lists, since sources are nested and not put in order.
- tree_view's Movable, since it also drops between rows and past the last, and can't be told not to. Its steps for the keys are used.
- panes and tabs, since the findings should stay beside the timeline while a source is doubted.
- diff_view, since a retelling differs in years and wording, which aren't kept as text.
