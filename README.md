# Masonry Repair Sequence

A web page that turns scattered observations of an old viaduct, and a few dated records, into building phases. It has no server. It's written in Stet, whose pages are experimental, and has been tried only in Chromium.

    stet run --watch    # serves it at http://127.0.0.1:8080
    stet test --scripts
    stet build && SITE=site/tmp/site slow/two_windows.mjs
    stet prove
    stet release        # writes the site to site/dist

## Using it

It opens with an invented viaduct, which has one contradiction to settle.

- **Add a box** for each patch, mortar or tie. **Drag one box onto another** to say that it overlies it, cuts through it or was built with it. On a touch screen, tap the box first. "Add a link" does the same from the keyboard.
- **Choose a box** to date it. Every other box is then marked earlier, later, together or unordered, and you can ask why of any order or date.
- **Add a photograph,** or an inspection, to say of each work that it's "there" or "not yet there". No picture is stored. Choose it, in Dates or by its name in any sentence, to date it, to open its form again, and to have every box marked "there", "not yet there" or "can't tell" by all the evidence that counts.
- **Sequence** is the diagram, with the oldest work at the bottom. **Dates** has the years open to each work and each photograph. **Viaduct** lets you mark where each one is, and shows what stood in any year. **Evidence** lists the observations.
- **Point at a box** to see its whole name. A name that doesn't fit on the box's two lines keeps its start and its last two words, with "…" for what's dropped just before them. If those two don't fit on a line, it keeps as much of the end as does. Names that differ only in the dropped part still look alike.
- **Show only,** above the diagram, keeps just the boxes whose names contain what's typed, such as "pier 3".
- **Contradictions** are listed beside all of these. Correct an observation, set it aside or remove it. If there are two or more, each observation whose setting aside would alone leave none is named above them, or else the page says that more than one must be wrong. Nothing is concluded from that.

**Escape** closes a form at once if its fields are as they were when it opened, and otherwise asks whether to discard the changes. "Keep editing", or Escape again, returns to the form. Cancel doesn't ask. In an open list of choices, Escape closes just the list.

The browser keeps one survey. The Survey menu downloads it, opens another or starts afresh. If the saved one can't be read, the page shows the example, and that menu offers the unreadable text from then on. Undo goes back 200 changes, until the page is reloaded or another tab changes the survey.

Several tabs can be open at once. They save in turn, each on top of the last, so a change is kept however long any of them is busy. It may have to wait for a busy tab. Its form then stays open, even if it's canceled, and the browser asks before the tab is closed.

If another tab has changed or removed what a form or a button was about, or changed the viaduct's name, the change is refused with a message. The form keeps what was typed, but has to be opened again. An Undo that another tab's change has overtaken gets the same message. There's a message too if the browser has no room for a change. If two tabs move the same mark, the later move stands.

**A change can still be lost without a message in these cases,** which a page can't guard:

- It's still waiting, so it hasn't been shown yet, and the browser is killed or closes the tab without asking, as a phone's may.
- Two tabs save within a few hundredths of a second, and the page isn't served over https or from the same computer. Only there does a browser give it a lock. A tab that's still running an older build takes no lock either.
- A tab is closed within that instant of saving, just as another saves. Or the change is made in the instant after a crashed browser opens the page, before the survey has been put back.
- The browser takes more than five seconds to tell an idle tab of another's save. The tab then stops waiting, since the storage may have been emptied.

## How it reads the evidence

The brief leaves these open, and its owner has settled them as they stand.

- Whatever overlies or cuts a work is later than it, but **may be of the same year**. A patch over work of 1891 is "1891 or later".
- **Dates are evidence of order too,** if two works' ranges have no year in common. Two works that are both dated 1891 are unordered.
- Nothing is assumed, not even that a work is older than today, so a range can be open at either end. A year has four figures.
- A link is hidden only if other **links** imply it, and never because of dates.
- **The page takes no side in a contradiction.** No date or order rests on any observation in it until it's settled. A second record or link that clashes in the same way doesn't settle it, and is listed too. Those observations do still hold their boxes in their phases, as far as they can, so that one mistake doesn't make the diagram collapse.
- **Settling contradictions may reveal another.** An observation that clashes only with pieces of several listed contradictions together may stay in use until one of those is settled, and whether it does can depend on the order of entry. Say that a wall is dated both 1940 and 1950, and a patch both 1900 and 1910. A link that puts the patch over the wall, entered last, still orders them.
- A work goes in the first phase that the evidence allows, so **a higher phase doesn't always mean later**. A work with no evidence has no phase.
- The viaduct, each box and each photograph need a name, and no two boxes or photographs may have the same one, in whatever case. A file that breaks this isn't opened. A survey that's already in the browser still is, so that it can be mended, but its download can't be opened until it has been.
- **A file's size isn't limited.** One of tens of thousands of boxes crashes the tab that opens it. It's worked out before it's saved, so the page then opens again with the survey that it had.

## How it reads a photograph

- **A photograph is taken at one moment.** A work that's there was made before it, and one that's not yet there after it, though either may be of the same year. So sightings order works even if nothing is dated, and dates pass both ways. "Can't tell" says nothing.
- **Each sighting is an observation,** and so is each date of a photograph. A work has at most one sighting in each photograph, counting any that's set aside. Removing a work or a photograph removes the observations that mention it.
- **A photograph isn't a work.** It has no box or phase, and can't be linked. A sighting is evidence for its work, but isn't drawn and never makes a link implied.
- While nothing is contradicted, adding a photograph never widens a range, loses an order or changes which links are drawn.
- Saving the form leaves an unchanged sighting as it was. **One whose answer is changed there is put back in use** if it was set aside, and keeps its source. One that's changed with its own Correct button stays set aside, as any observation does.
- The form saves only the answers that were changed in it, so it doesn't undo what another tab has said of other works meanwhile.
- Delete removes a chosen photograph, as it does a chosen box.

A build from before there were photographs can't read a survey that has a sighting or a photograph's date, and drops a photograph that has neither.

## How "Show only" works

- **It never changes a date, an order, a phase, a contradiction or anything that's saved,** and emptying it brings back the whole diagram as it would have been. The side panel and the other views cover the whole survey.
- A name has to contain the text, in whatever case, ignoring spaces at the text's ends. **A number must match whole,** so "pier 1" doesn't find "pier 13". A blank field shows everything.
- The other boxes are left out, with the links that touch them and any row that's then empty. The rest close up, and the zoom resets. Phases keep their numbers and years, and a chosen box stays chosen. The switch for implied links counts just those that it would add.
- **An undisputed link goes behind the switch exactly when the other undisputed links that are drawn in that view imply it.** So one that's implied only through a box that's left out is drawn. Only recorded links are drawn, and none that's set aside, so two boxes can still be ordered with no line between them. Evidence and the side panel call a link implied by the whole survey.
- While there's text, the page says how many boxes are shown, or that none matches, and has a button that empties the field.
- The text stays while another view is open, but isn't saved and isn't a step for Undo. Opening a survey or starting afresh empties it, and so does adding or renaming a box that then wouldn't be shown.
- A number is a run of digits, so "pier 1" finds "pier 1a" and "pier 1.5". Accents count, as they do in telling names apart. A field with only spaces is blank.
- While some boxes are left out, a phase that still has more than four is folded into rows of three, so that their names can be read. That's only done if the view then has no more than five rows, and works that were built together stay side by side.
- Only a box's form empties the field for a box. Undo, Redo and another tab leave the text alone, even if they bring back or rename a box that isn't shown.

## What's proved

The rules are in site/src/rules. Their claims are about *pasts*, which are all the ways that the works and photographs might really have been dated and ordered. pasts.stet says when an observation is true of one, and promises.stet has the other words that the claims use. An observation *counts* unless it's set aside or in a contradiction, and a past is *possible* if all those that count are true of it.

These hold for every survey, however large and however it's numbered, and are proved of the functions that the page calls.

| Rule | Where |
|-|-|
| **Hiding a link loses nothing, in any view.** The undisputed links that are drawn give the same order as all the undisputed links between the view's boxes, and none of those that are drawn follows from the rest. So no sighting or date hides a link. The same holds of the links that Evidence calls implied, over the whole survey. That the whole diagram hides those very ones is only tested. | `lay_out`, `analyze` |
| **The diagram has a line for just the right links:** those between two boxes that "Show only" keeps, unless they're hidden or set aside. No disputed link is hidden. The switch counts exactly the links that it would add. | `lay_out` |
| **"Show only" keeps exactly the works whose names contain the text,** with no number cut in two. A blank field keeps every work. The search is proved, but ignoring case and outer spaces is only tested, and so is giving each work that's kept a box. | `works_matching`, `has_whole` |
| **Ranges narrow only as the evidence requires, and as far.** A year is in the range of a work or a photograph exactly when some possible past puts it in that year. | `Analysis.years` |
| **Unordered means unordered.** Two works are unordered exactly when either could have come first. One is earlier exactly when it's earlier in every possible past. A work with no evidence is unordered with every other. | `Analysis.order` |
| **A box is marked "there" or "not yet there"** exactly when its work comes before the photograph, or after it, in every possible past. | `Analysis.answer` |
| **A photograph takes nothing away.** If nothing is contradicted once photographs, sightings and dates have been added, no work's range is wider, no order of two works is lost, and the very same links are drawn. | `photographs_only_narrow`, and `Survey`'s methods for adding each |
| **Contradictions are real.** At least one is found exactly when the observations that aren't set aside can't all be true. Each one's observations can't all be true, and without any one of them the rest could be. The list may not have every contradiction. | `analyze` |
| **One slip is named.** With two or more contradictions, an observation is named exactly when setting it aside would leave none. With fewer, none is. | `analyze` |
| **No side is taken in a listed contradiction.** Whichever of its observations is the wrong one, no date or order that's given rules out the rest of them. Nor is any one disputed observation ruled out. | `analyze` |
| **The reasons are enough.** The observations given for an order or a date all count, and force it by themselves. That doesn't say that each of them is needed. | `why_ordered`, `why_no_earlier`, `why_no_later` |
| **Phases keep the order.** A work has a phase exactly when it has evidence, and a photograph has none. A work is below every later work, and still would be in any phase where the page says that it "fits as well". Works built together share their phases. While nothing is disputed, no work is higher than it has to be, and "fits as well" goes as far as it can. A phase's years take in those of all its works. | `analyze`, `phase_years` |
| **A work is "certainly there" or "not yet there"** in a year exactly when that's so for its whole range. | `presence_after` |
| **The analysis finishes, and doesn't panic,** given enough memory and stack. That doesn't say how soon, and doesn't cover the reasons or the layout. | `analyze` |
| **A change to a survey does just what it says.** The other works, photographs and observations stay as they were, except that removing a work or a photograph removes the observations that mention it. | `Survey`'s methods |
| **No observation is left dangling or entered twice.** Each is about things that exist, and no link has a photograph at either end. No change brings in a repeat, which is the same finding from the same source, or a second sighting of a work in one photograph, even if the first is set aside. Giving the same answer again changes nothing. | `Survey` and its methods |
| **Nothing is refused without cause.** A name or an observation is refused only if it's blank, makes no sense, is a repeat or is for something that's gone, and then nothing changes. The check on other tabs, below, can refuse it too. | `Survey`'s methods |
| **A file has to keep the forms' rules about names.** One that's opened has no blank or repeated name, and no change brings one in. A new work, photograph or observation always gets a number that's free, even if a file has set the count as high as it will go. | `read_file`, `Survey`, `free_number` |

The proofs stop at the values that these functions return. They take Stet's libraries as given, including its JSON and what `unicode` calls a digit or the same name. What counts as a blank name, or as an observation that makes no sense, such as a date with no year, is only tested, since the claims use the code's own definitions.

The compiler also checks that the field "Show only" and its button never reach the browser's storage, which every change to the survey goes through. That nothing else saves the field's text is only tested.

## What's checked as it runs

A file, or the browser's saved survey, is checked each time that it's read: its observations have to be about works and photographs that exist, no work may have two sightings in one photograph, and its years have to be in order and of four figures. Asking for the years or the order of a work that isn't in the survey stops that view.

Every change but Undo and Redo is checked against the survey that the person was looking at (rules/edits.stet). It's proved that a change which passes loses no name or notes of a box or a photograph, and no observation, that they haven't seen, and says nothing of one that now has another name. It's also proved that the check passes if nobody else has touched the survey. It's only tested that a change which passes is then made and saved, that the check protects the viaduct's name and arches, and that each form and button gives it the right survey.

## What's only tested

- That tabs take turns, and lose nothing however their busy spells fall (test/two_windows.mjs, test/busy_windows.mjs, slow/two_windows.mjs).
- When Escape asks, and what a box shows of a long name.
- All that the page shows and does, including its forms, dragging, undo, files and two tabs at once. So it's only tested that a form records the link that was meant, and that a view shows the answer for the right work.
- That a photograph's form saves just the answers that were changed, as one step for Undo, and that a changed sighting keeps its source.
- That typing in "Show only" leaves each box's years, each phase's heading and the side panel as they were, that emptying it brings back the same diagram, and when it's emptied for you.
- That a survey from before there were photographs still opens.
- Where the boxes and wires go, the wording of dates and sentences, and the order in which reasons are listed.
- That disputed observations still hold their boxes in their phases, and that a phase's years are no wider than its works'.
- That any survey which the page makes can be downloaded and opened again, that an unreadable save can be downloaded, and that a huge file leaves the saved survey alone (test/huge_file.mjs).

The analysis is also compared with a search of all 37,625 histories of five works, or of three works and two photographs, which shares nothing with the rules or their claims, and with the example, worked out by hand.

Everything is worked out afresh at each change. By hand, a change to 300 works was on the screen in 0.2 s, or 0.6 s with 29 contradictions. Long chains cost far more: a loop of 100 links took 0.2 s, and one of 300 took 2 s, or 4 s if ten of its works had dates too.

With 100 works and ten photographs of them all, a change is on the screen in 0.1 to 0.3 s, and test/many_sightings.mjs checks that it's under a second. A letter in "Show only" takes about 0.1 s at most, since nothing is worked out again but the layout and the links to draw, and that script times it too.

One wrong observation there can make 200 contradictions, and a change then takes 0.2 to 0.4 s. With 200 works and twenty photographs it can make 750, and a change takes 1 to 2 s. Opening that survey takes 2 to 3 s with a mistyped year, and up to 8 s with the worst sighting that was tried. test/mistyped_year.mjs and test/any_slip.mjs check the limits of one second and ten. The speed comes from a quick guess (rules/timeline.stet), whose answer is checked on every call, and a proved search takes over if it's wrong. It's only tested that the guess is always right.

At 1280 by 800, seven boxes that "Show only" leaves have names about 10 to 14 pixels high. Six or seven that were all built together stay in one row, and are nearer 8.

## The code

In site/src, rules/ and drawing/ have no vars or views, and rules/proofs/ has only lemmas and what they need. notebook.stet holds the open survey, show_only.stet the field's text, turns.stet has the tabs save one at a time, and forms/ and views/ have the rest of the page.

It uses Stet's look, data_table, panes, zoomable, undo, uploads, icons, dialog, toasts, tabs, menus, tooltips, shortcuts and combobox. The `graph` library was left, since the proofs need order and dates in one structure. "Show only" is a plain field, since a combobox picks one item and data_table's search needs a table. The question about discarding is an AlertDialog of its own, since `dialog.confirm` leaves Escape to the browser, which after a few presses sends it to the form too.
