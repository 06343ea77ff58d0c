# Who Is Repeating Whom

Six catalogs may say that a vase belonged to an old collection while all repeating one dealer's letter. This page is for the researcher who has to find that out. It nests an antiquity's sources under those they copied, and reduces its ownership history to the years that have independent support.

The page is written in Stet, and runs in the browser with no server. To start it, run this command, which needs Node 22.15 or later, and open http://127.0.0.1:8080.

    stet run --watch

## Tracing a claim

The page opens on an invented example. To trace a claim of your own, follow these steps, and watch the four totals at the top. They are the claimed, supported, corroborated and disputed years.

1. Press **New object**, name it Vase, and save.
2. Press **Add a source**. Give it the title Letter and the date 1974. Enter Baron as the owner from 1950 to 1968, choose the wording "said to be", and save.
3. Add a second source, Catalog, dated 1990, which gives Baron from 1945 to 1968. The totals are 24, 24, 19 and 0, since the two look like independent witnesses.
4. Drag Catalog onto Letter, to say that it relied on it. The totals fall to 24, 19, 0 and 0. In the Baron's trail, below the outline, Letter has "first appears", and Catalog has "drops “said to be”" and "adds 1945–1949".
5. Press the **?** beside Letter, to doubt it. The totals are now 24, 0, 0 and 0. "Most worth checking" names only Letter, with "Clearing it would restore 19 years. Repeated by 1 source."

If a source drew on several others, add the rest under "Also relied on" in its form. **Add a copy** begins a new source with the claims of the one that's open. Your work is saved in the browser, and you can download an object as a file, or copy its findings as a plain report.

## What's proved, and what's only tested

It's proved, for any outline, that adding a source which repeats a claim adds no witness to it, that no source descends from a later one, and that doubting a source takes away only its own testimony. It's also proved that the timeline and its totals follow the rules below, and that a removal takes no source that its question left out.

The proofs take owners as already matched by name, and that matching is only tested. So is all that you see and press: that the page gives the proved functions what you typed, and that it shows and saves their answers. The proofs say what a change does if it's accepted, and nothing about a call that panics or runs out of memory.

## The rules

Each rule says how it's checked, and "Tested" means that it's only tested.

- An *original* is a source that relied on no other, and a *copy* is any other source.
- A *link* says that one source relied on another. *Above* a source is all that it relied on, by any route and at any distance.
- A *witness* is an undoubted source that names an owner whom nothing above it names, as a sale catalog does its own consignor. What it claims of that owner is *testimony*. A claim about an owner who is named above is a *repeat*, whatever years it gives.
- Two witnesses are *independent* if they share no original. So two copies of one original are one witness, and two originals stay independent though a later source cites both.
- An owner's *count* is their number of independent witnesses in one year, and their *tally* is that number whichever years they speak for.
- Two claims *overlap* in a year if they give it to different owners, unless that's a sale, in which one's last year is the other's first.

### Dates and names

- Checked whenever a value is made or read: a claim's years have four digits and are in order, and a source doesn't speak for years after its date.
- Tested: a claim includes both of its end years. A source's date is a year, a month or a day, and 1974 is neither before nor after March 1974. The form refuses a date that hasn't come.
- Tested: two names are one owner if they differ only in case, in spaces, in the shape of an apostrophe (' ’ ‘ ʼ), or in invisible characters such as a soft hyphen. Names are shown with their spaces. Any other difference makes another owner, even a period, a hyphen, an accent, or Turkish İ for i or I for ı. So the form says whether each claim is a repeat, and the pencil beside an owner merges two spellings.
- Proved: a merge changes only the two owners' names. It's tested that a merge is never refused.

### Descent

- Proved: no source is below itself or a later one, or links to a source that isn't there, and no original also relied on another. That covers dragging, editing and opening a file. Adding a source to the end of an outline is refused only for those reasons, or for a repeated id.
- Tested: a move, a link or an edit is refused only if it breaks one of those rules, so a copy can't become an original until its other links are taken out. A source may rely on any number of others, even one that's already above it, and each counts once.
- Proved: a move changes only where that source is nested, and keeps all that it also relied on. If it's moved under one of those, that one and its old parent change places. Such a swap changes no year's standing, no total, no count and no tally. It's tested that a swap is always accepted.
- Tested: a source that's dropped anywhere on another's row, by a mouse or a finger, is nested under it, or the page says why it can't be. The row that will take it is outlined meanwhile. A drop on its own row, on one that's nested under it or anywhere else changes nothing. So only the form and the keys can make an original.

### Links

- Proved: "It relied on that too" adds just that link. Once a source has been added to the form's "Also relied on" or taken out of it, that holds just those that were chosen, less the one in "Relied on".
- Tested: "Relied on" does as one move does. Only where it ends up counts, and what's added to "Also relied on" or taken out by hand stands. If it ends on one of those, that one's place goes to what "Relied on" was when the form opened, or when that one was added.
- Tested: while "Also relied on" holds text that hasn't been picked, other than spaces, Save is refused and says to pick a source or clear the text. Such text counts as something typed when the form or the page is left.
- Tested: "Copy the claims that it relied on" takes each of those sources' claims about owners that the form doesn't have yet. A claim that two make in the same words is copied once.
- Tested: a source's row counts the others that it also relied on, and their rows are marked while it's selected. Its card and the report's "Relied on several" give its parent first, and then the rest in the outline's order.

### Witnesses

- Proved: the page's witnesses are just those that are defined above. An owner's count, and their tally, is the most witnesses of which no two share an original. The tally is never below a count, and equals it in a year that all of that owner's testimony covers. It's 0 just when the owner has no witness, and 2 or more just when two are independent.
- Proved: adding a source that repeats an owner, anywhere in the outline, changes neither that owner's tally nor any of their counts. One original and its copies never make two witnesses.
- Proved: adding a link, nesting an original under another source, or removing a source with its copies makes no new witness, and raises no count or tally.

### Doubt

- Proved: doubting a source changes nothing else in the outline. It takes away that source's own testimony, and neither takes nor adds any other, so its copies never take its place.
- Proved: a repeat was taken from the nearest source that names its owner, on each route that has one. A claim is in doubt just when its source is doubted, or it was taken from others and is in doubt in every one of them. So doubt only ever comes from its own source, or from one above that names the same owner.

### The timeline

- Proved: the main strip has every year from the earliest claim to the latest source, once and in order, with the right one of the key's six standings. One witness supports a year, however hedged its words, and a repeat gives no support to the years that it adds.
- Proved: a year is disputed just when the testimony of two different sources overlaps in it, even if they share an original. It still counts as supported. An object with one source has no disputed year.
- Proved: each owner has one lane, which shows their own standing in each year that's claimed for them, and is blank in the others. A dispute there needs one of its two sources to speak for that owner.
- Proved: the totals count the years that some source claims, that have a witness, that have two independent witnesses to one owner and no dispute, and that are disputed. The last two together never exceed the supported years, nor those the claimed.
- Tested: the lanes are in the order in which their owners are said to have had the object, and the gaps are the years with no support. The headline and the report give the claimed and the supported years. The dashed line marks the 1970 UNESCO Convention, and affects no count.
- Tested: the page never declares an object authentic, even on an unbroken and corroborated history, and its summary always says so. It's proved that a copied report ends with the same warning.

### Trails

- Proved: a source that begins a claim is marked "first appears" just when no source that names that owner is certainly earlier, so two of one date can both be.
- Tested: a claim is followed under each source in which it begins, and counts in each one's "Repeated by". The tally counts its source once.
- Proved: a retelling "adds" just the years that no source above it gave that owner. Unless all its years are new, it drops a wording or a "circa" just when it's surer of some year than the nearest source that gave that year, on every route that has one. The two are judged apart. A claim that's copied word for word from any source that it relied on has no change noted.
- Tested: where the routes' wordings differ, it's the surest that was dropped. A claim whose years are all new is compared with the closest spell in each source that it was taken from. Its row draws as "added in the retelling" all the years that it has gained since it first appeared.

### Contradictions

- Proved: each year in which two claims that aren't in doubt overlap is in a contradiction between their owners, and no other year is. So a retelling can be in one, and so can a source that contradicts only itself, though neither makes a year disputed.
- Tested: each is listed once, in order, and names the sources that brought it in and not their copies. A copy brings one in if it adds overlapping years, if it has them only from claims that are in doubt while its own isn't, or if it runs on through a year in which its source only met the other owner in a sale.

### Most worth checking

- Proved: a year whose only testimony is for one owner, and makes one witness, counts toward an entry that names the source of that testimony.
- Proved: where several copies make that witness, their shared entry has only years that rest on two or more of them and on nothing else. It names just the copies that testify in those years, and no two of them are independent. No year is in two shared entries, and no two such entries together would be one witness.
- Tested: a single source is ranked by the years that rest on it alone, plus those in which another witness disputes it. A doubted source is ranked as if it had been cleared.
- Tested: from the earliest on, each shared year joins the first entry for its owner with which it still makes one witness, or else begins another, and isn't also counted for a single source. A shared entry names its owner and its copies, in the outline's order, and is ranked by its years. On a tie, shared entries follow the single sources, in the order of their highest copies.

### Possibly a copy

- Proved: a source is a possible copy just when a claim begins in it with the very owner and years of a claim in an earlier source, and the two share no original. Doubt and wording make no difference. Where the dates can't tell, the higher in the outline counts as earlier. Of several, it's matched with the highest that no other is certainly earlier than.
- Tested: "higher" is as the outline shows them. Each possible copy is listed once, on the page and in the report, in the order of the sources' ranks. Being listed changes no count. An original is offered "Nest it there", and a copy "It relied on that too".

### Removal

- Tested: a source with no copies is removed without a question. For any other, the question counts just those that descend from it, and names each that's nested under a source that stays.
- Proved: "Remove them" takes just the source and all that descend from it. Each of those was counted by the question that it answers, and named if it's nested under a source that stays. Deleting an object takes no other object, and no source that its question didn't count.
- Tested: if another tab has added a source that a question would have to count or name, nothing goes and the page asks afresh. That includes a first copy in a save that this tab missed. If the source has already gone, the page says so. Nothing else stops "Remove them".
- Proved: "Remove only this one" takes that source, with its claims and its note, and no other. Those that relied on it directly take over its links, and nothing else in any source changes, so each descends from just those that it did, less that one. Only those that were nested under it move, and they go under its parent if it had one.
- Tested: a removed original's copy goes under the highest source that it also relied on, as the outline stood before, or with none becomes an original. Each link is kept once.
- Checked on every call: "Remove only this one" is refused if it would make a new witness, or raise a count or a tally, either with the doubts as they are or with every doubt cleared. That check is proved exact. It's also proved that a removal which passes leaves every repeat a repeat, whatever is doubted or cleared later.
- Tested: the refusal names the owner, and that button is otherwise refused only if the source has gone.

### Saving and other tabs

- Proved: saving one object leaves the others as they were. Saving an edit keeps what was changed in the form, and the source's doubt. It keeps what another tab changed in that source meanwhile, and doesn't bring back a removed source, unless the person has been warned.
- Tested: a form saves only what was changed in it, and leaves the other sources alone. It warns only if another tab has changed the same part of that source, or removed it, and then takes a second Save. The date and the claims are one part, and so are "Relied on" and "Also relied on". Of two new titles for an object, the later stands.
- Tested: each kind of change is made to the newest saved work, and in its own object.
- Tested: the last 100 changes can be undone, until the page is reloaded or another tab makes a change. An Undo or a Redo opens the object that it changes, or names the one that it removes.
- Tested: the browser asks before the page is left with something typed in a dialog, or after a save has failed.
- Tested: if the saved work can't be read, no object opens, and the page shows the example under a warning. "Download the unreadable work" gives that text unaltered, and if work was damaged more than once, each text is a file. It's offered in every tab, through changes and reloads, until it's pressed. Even then the browser keeps the texts, under "shelf.unread".

### Files and earlier work

- Proved: a file that can be read, and keeps the rules of descent, is refused just when the object or a source has a blank title, or a source is certainly later than today. The fault that's reported is one that it has.
- Tested: blank titles and today's date are judged as in the form, and the message gives the first fault. A refused file adds nothing, and any other becomes a new object. The form, a file and the browser's storage give back what was put in.
- Tested: work that's already saved opens whatever its dates and titles, and whatever the clock says. Earlier work and files open with the same counts, and their names are matched by the rule above. It's proved that where each witness has one original, the count is the number of different originals.

### Layout

- Tested: sources at one level are in order of date. Rows stop indenting after five levels. From the sixth on, each says which source it's under, and wraps both titles to show them whole.
- Tested, at widths from 360 to 1920 pixels: no title or name, however long, covers other text or widens the page. It wraps, except in a field or any other row of the chart, which cuts it short. A name over a bar stops where the source's next bar begins, and of bars that begin together only the longest is named.
- Tested: "Most worth checking", "Possibly a copy" and "Contradictions" fold after three entries. A count of years has a comma from 1,000 up, and a calendar year never does. Tab reaches the name of each row of the timeline, which then lists that row's years.

## Known limits

- Stet's pages are experimental. This one has only been tried in Chromium, and touch only with a simulated finger.
- Some changes make new witnesses with no warning: moving a copy out from under its source, taking out a link, or taking a claim out of a source that was copied.
- A copy is no witness to the years that it adds to a claim, even if it knew them at first hand. Enter such knowledge as a separate original.
- "Remove only this one" compares counts with today's doubts and with none, and not with other mixes. To remove a source that was entered twice, nest it under its twin first, though the refusal doesn't suggest that.
- Names that look alike can be two owners, as with a non-breaking hyphen, or ´ for an apostrophe.
- Two owners who each have only the same one year are taken for a sale.
- "Contradictions" can say "None among the sources that you don't doubt" when an undoubted source has a conflicting claim that's in doubt.
- A tally takes a search. With 100 witnesses to one owner, each drawn on up to four of 40 originals, the page redraws at once. With 200 on 80 it hangs, and does so again on each visit that opens that object. Repeats cost nothing there, but "Remove only this one" searches among doubted witnesses too.
- A double click on Save can pass the warning about another tab's change before it's read.
- A browser that's killed can lose the last minute of saves. If a tab couldn't save and another has saved since, the first can't save even once there's room, and goes on warning.
- An opened file has the same title as the object that it came from, and no message says that it was added. An object whose title has some hundreds of characters may fail to download, with no message.
- The report leaves out the lot, and doesn't mark the claims that are in doubt.

## The code

`stet test` runs the tests, of which the page's need Chromium. `stet prove` proves the claims, and `stet release` writes the site to site/dist.

site/src/rules/ has the rules, as plain functions with their claims. Begin with outline.stet and witnesses.stet. The longer lemmas are in its proofs/ folder.

| Subject | Files in site/src/rules/ |
|-|-|
| What's saved | dates, source, outline, shelf, and the example |
| Counting witnesses | witnesses, and independence for the tally's search |
| Following a claim | tellings, which draws on beginnings, doubt, growth and routes |
| The timeline | timeline, owners and scale |
| The findings | trails, contradictions, leads, checking and lookalikes, with verdict and report for their words |
| Changes | changes, form, revision for another tab's edit, and opening for a file |
| Removal | question for "Remove them" and "Delete", and removal for "Remove only this one" |

site/src/desk.stet has the state, unreadable.stet keeps track of damaged work, and app.stet and views/ draw them. At the top of the project, saved/ records the types that are saved, and proofs/found/ the proofs that took a long search.

A module's tests are beside it. Besides cases that were worked out by hand, the rules are compared with slow models, on outlines of up to ten sources from rules/drawn.tests. Page tests that span several views are in site/src/, by subject, and site/src/helpers/ has the ways in which they all read the page, act on it and store work.

The page uses Stet's look, icons, tree_view, sortable's dragging, undo, uploads, dialog, menus, toasts, tooltips, combobox with its MultiSelect, and shortcuts. These parts were left:

- data_table, since the rows here are a tree and a chart on one axis, and the findings are short sentences.
- sortable's lists, since sources are nested and not put in order.
- tree_view's Movable, since it also drops between rows and past the last, and can't be told not to. Its steps for the keys are used.
- panes and tabs, since the findings should stay beside the timeline while a source is doubted.
- diff_view, since a retelling differs in years and wording, which aren't kept as text.
