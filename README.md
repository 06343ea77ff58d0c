# Who Is Repeating Whom

Six catalogs may say that a vase belonged to an old collection while all repeating one dealer's letter. This page is for the researcher who has to find that out. It nests an antiquity's sources under those they copied, and reduces its ownership history to the years that have independent support.

It's written in Stet, and runs in the browser with no server. Stet's pages are experimental, and this one has only been tried in Chromium.

    stet run --watch    # serves it at http://127.0.0.1:8080 (needs Node 22.15 or later)
    stet test           # runs the tests, of which the page's need Chromium
    stet prove          # proves the claims
    stet release        # writes the site to site/dist

## Using it

It opens on an invented example. Press the **?** beside the dealer's letter, and 21 years of its history go. For your own work, press **New object**.

1. **Add a source**, with its date and who it says owned the object, when, and how confidently.
2. **Nest it** under the source that it relied on, by dragging or with "Relied on" in its form. **Add a copy** begins a new source with the claims of the one that's open.
3. **Doubt** a source. The timeline is redrawn, with its gaps, its contradictions and the sources most worth checking.

Below the outline, each claim is followed from where it first appears through each retelling that dropped a "said to be" or a "circa", or added years. Work is saved in the browser, and the last 100 changes can be undone until the page is reloaded. An object can be downloaded as a file, or copied as a plain report.

## What counts as a witness

- **A copy is a witness only to an owner whom no source above it names,** as a sale catalog is to its own consignor. Years that it adds to an inherited claim have no support, even if it knew them at first hand. If it did, enter that knowledge as a separate original.
- **Two copies of one original aren't independent,** even on a claim that the original didn't make. Together they're one witness.
- **One witness is independent support,** however hedged its words. Years with two are shown apart, as corroborated. Years on which witnesses disagree still count as supported, and are shown apart too.
- **A source that relied on two others is entered twice,** since it has one place in the outline. Each entry has the claims that it took from there. Its own claims go in only one of the two, since it would otherwise corroborate itself. The page can't tell that two entries are one source, so that's up to you.

## The rules, and what's proved

**Repeating a claim never adds an independent witness.** It's proved that the witnesses to an owner are just the undoubted sources that name that owner when nothing above them does, that adding a source which repeats an owner leaves that owner's count the same in every year, and that one original and its copies never make two witnesses. Matching owners by their names is only tested, on names that are drawn in any case, spacing and apostrophes.

**A source can't descend from a later one.** It's proved that no outline can have a source below a later one, at any distance, or below itself. That covers dragging, editing and opening a file. It's also proved that adding a source to an outline is refused only for a later source above it, a missing parent or a repeated id. That a move or an edit keeps all the other sources is only tested.

**Doubting a source removes only the support that passes through it.** It's proved that doubting changes nothing else in the outline, takes away that source's own testimony, and neither takes nor adds any other. So its copies never take its place. Which claims are drawn as "in doubt" is only tested.

**The page never declares an object authentic.** It has no such verdict, and its summary always says so. That's only tested, on an unbroken and corroborated history. It's proved that a copied report ends with the same warning.

**A year is disputed only between two different sources.** It's proved that each run of years on the main strip is marked as disputed just when, in each of its years, two different sources are witnesses to different owners, other than as seller and buyer. The same is proved of each owner's lane, where one of the two has to speak for that owner. So the strip of an object with one source has no disputed year. That no run is left out is only tested, and so are the summary's count and the report's list.

It's also proved that each run of years on the timeline's main strip is marked as supported if every year in it has a witness, and as unsupported if none does, and that no run is mixed.

All else is only tested. The strip and the owners' lanes are compared with a slow model over random edits, and so are the years that rest on each source alone. The totals, contradictions, changes of wording, ranking, forms, files, saving and drawing have tests with answers worked out by hand. Long titles and names are measured in Chromium, on the page at 15 widths from 360 to 1920 pixels, and in its dialogs, menus and messages at two.

## Smaller rules

- Owners are the same if their names differ only in case, in spaces (more, fewer or none), or in a straight or curly apostrophe (' ’ ‘ ʼ). Names are shown with their spaces, and saved work is counted by this rule whenever it was written.
- Any other spelling is another owner until it's merged, even if it differs only by a period, a hyphen or an accent, or by Turkish İ for i or I for ı. It passes for a new claim, so the form says whether each claim is a repeat, and the pencil beside an owner merges two spellings.
- Claims are in whole years, with both ends included. Two owners may share the year of a sale, but any other overlap is a contradiction.
- A source's date is a year, a month or a day. 1974 is neither before nor after March 1974. A source can't speak for years after its date, and the form refuses a date that hasn't come.
- The timeline runs from the earliest claimed year to the latest source. The dashed line is the 1970 UNESCO Convention, and affects no count.
- A contradiction names the sources that brought it in, and not their copies. Years that were added in a retelling can be in one, and so can a source that contradicts only itself. Neither makes a year disputed. That takes witnesses in two different sources, whether or not they descend from one original.
- A copy drops a hedge if it's surer of some year than the nearest source above it that gave that year. If all its years are new, it's compared with the closest spell in the nearest source that names the owner.
- Sources are ranked by the years that rest on them alone, plus the years in which another witness disputes them. A doubted source is ranked as if it had been cleared.
- An original that gives an owner exactly the years of an earlier source is pointed out as a possible copy. It counts as a witness until it's nested.
- Removing a source removes its copies, which would otherwise pass for witnesses. Sources at one level are in order of date.
- However long a title or a name is, it covers no other text and doesn't widen the page, at any width from 360 pixels up. It wraps, except in a field or a row of the chart, which cuts it short. A name over a bar stops where the source's next bar begins, and of bars that begin together only the longest is named.
- An opened file becomes a new object. A change in another tab clears this tab's Undo.

## The code

- site/src/rules/ has the rules, as plain functions. Begin with outline.stet and witnesses.stet, which have the main claims.
- site/src/desk.stet has the state, and site/src/views/ draws it.
- saved/ records the types that are saved, and proofs/ the proofs that took a long search.

It uses Stet's look, icons, tree_view, undo, uploads, dialog, menus, toasts, tooltips, combobox and shortcuts. These were left:

- data_table, since the rows here are a tree and a chart on one axis, and the findings are short sentences.
- sortable, since sources are nested and not put in order.
- panes and tabs, since the findings should stay beside the timeline while a source is doubted.
- diff_view, since a retelling differs in years and wording, which aren't kept as text.
