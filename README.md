# Masonry Repair Sequence

This web page is for the caretakers of an old viaduct, who find patches, mortar and iron ties from repairs that nobody remembers. They enter which stonework covers or cuts which, along with any dates and photographs that survive. The page sorts the work into building phases, narrows the years in which each piece could have been done, and points out the observations that contradict each other.

It has no server, and keeps the survey in the browser. It's written in Stet, whose pages are experimental, and has been tried only in Chromium.

## Running it

You need Stet and Node 22.15 or later, and the tests need Chromium.

| Command | What it's for |
|-|-|
| `stet run --watch` | This serves the page at http://127.0.0.1:8080, and rebuilds it as you edit. |
| `stet test --scripts` | This runs the tests, and then the scripts in test/, which drive the built page. |
| `stet prove` | This proves the claims. |
| `stet build && SITE=site/tmp/site slow/two_windows.mjs` | This runs the slow check of two windows on a large survey. |
| `stet release` | This writes the site to site/dist, ready to put on a host. |

## A first survey

The page opens with an invented viaduct, which has one contradiction to settle. Each piece of building, repair or damage is a *work*, and is drawn as a box. To make a survey of your own:

1. In the **Survey** menu, choose **Start a new survey**, give it a name and save it.
2. Use **Add a box** four times, to add Wall, Patch, Plug and Tie.
3. Drag Patch onto Wall, and pick "Patch overlies Wall". In the same way, say that "Plug overlies Wall" and that "Tie cuts through Patch".
4. Choose Wall, press **Add a date** and save the year 1862. Then date Tie 1891.

The diagram now has three phases, with the oldest at the bottom:

| Phase | Boxes |
|-|-|
| 3 | Tie is "1891". |
| 2 | Patch is "1862–1891", and Plug is "1862 or later". |
| 1 | Wall is "1862". |

Choose Patch, and the other boxes are marked: Wall is earlier, Tie is later and Plug is unordered. The side panel gives the reasons for any order or date.

There's more that you can do:

- **Add a link** does the same as dragging, from the keyboard. To drag on a touch screen, tap the box first.
- **Add a photograph** records whether each work is "there" or "not yet there" in a picture or an inspection. No picture is stored. Choose the photograph, in Dates or by its name in a sentence, to date it, edit it, or have every box marked "there", "not yet there" or "can't tell".
- **Sequence** is the diagram, and **Show only** narrows it to names such as "pier 3". **Dates** lists the years open to each work and photograph. **Viaduct** lets you mark where each work is, and shows what stood in any year. **Evidence** lists the observations.
- The **Survey** menu also downloads the survey, and opens a downloaded one.
- The Delete key removes the chosen box or photograph.

## The rules

An *observation* is a link between two works, a date, or a *sighting* of a work in a photograph. It *counts* unless you've set it aside or it's *disputed*, which means that it's in a listed contradiction.

### Dates, order and phases

- Whatever overlies or cuts a work is later than it. A photograph is taken at one moment, after the works that are there and before those that aren't yet, and "can't tell" says nothing. In each case the two may be of the same year.
- Dates pass both ways along links and sightings. They order two works by themselves if the ranges have no year in common, so two works that are both dated 1891 are unordered.
- A year has four figures. Nothing is assumed, not even that a work is older than today, so a range can be open at either end.
- A work goes in the first phase that the evidence allows, so a higher phase doesn't always mean later. A work with no evidence has no phase.
- A photograph has no box or phase, and can't be linked. A sighting is evidence for its work, but isn't drawn.

### Contradictions

- Contradictions are listed beside every view. You settle one by correcting an observation, setting it aside or removing it.
- The page takes no side, so no date or order rests on a disputed observation. A second record that clashes in the same way is disputed too. Disputed observations still hold their boxes in their phases, as far as they can.
- With two or more contradictions, the page names each observation whose setting aside would alone leave none, or else says that more than one must be wrong. It concludes nothing from that.
- Settling one contradiction may reveal another. An observation that clashes only with pieces of several may count until then, depending on the order of entry. If a wall is dated both 1940 and 1950, and a patch both 1900 and 1910, then "Patch overlies Wall" still orders them if it's entered last.

### The diagram and "Show only"

- Only recorded links are drawn, and none that's set aside, so two boxes can be ordered with no line between them.
- An undisputed link goes behind the switch for implied links exactly when the other undisputed links that are drawn in that view imply it. Dates and sightings never hide a link.
- Evidence, the side panel and the notice about a new implied link go by the whole survey. While "Show only" has text, that notice says "in the whole diagram".
- "Show only" keeps the boxes whose names contain its text, ignoring case and outer spaces, but not accents. A run of digits must match whole, so "pier 1" finds "pier 1a" and "pier 1.5" but not "pier 13". A blank field keeps every box.
- It leaves out the other boxes, their links and any row that's then empty. The page resets the zoom, says how many boxes are left and offers to clear the field. Nothing else changes, including the phases' numbers and years and which box is chosen.
- While boxes are left out, a phase that still has more than four is folded into rows of three, if the view then has no more than five rows. Works that were built together stay in one row, so the names of six or seven of them are only about 8 pixels high in a window of 1280 by 800.
- The text stays while you're in another view, but isn't saved or undone. It's emptied when you open or start a survey, or when a box's form adds or renames a box that it would hide. Undo, Redo and other tabs leave it alone.
- A name that doesn't fit on a box's two lines keeps its start and as much as fits of its last two words, with "…" for the rest. Two names may then look alike. Pointing at a box shows its whole name, and Escape hides that before it does anything else.

### Entering evidence

- The viaduct, each box and each photograph need a name. No two boxes or photographs may share one, in whatever case. The viaduct has from 1 to 200 arches.
- An observation can't be entered twice from one source, and a work has at most one sighting in each photograph. Both rules take in observations that are set aside.
- Removing a work or a photograph removes the observations that mention it.
- An observation that's set aside stays so when it's corrected. But a sighting whose answer is changed in its photograph's form is put back in use, and keeps its source. That form saves only the answers that were changed in it.
- Escape closes an open list of choices first, and then the form. If the form has been changed, Escape asks whether to discard that, and pressing it again returns to the form. Cancel doesn't ask.
- Undo goes back 200 changes, until the page is reloaded or another tab changes the survey.

### Saving, files and tabs

- The browser keeps one survey, and there's a message if it has no room for a change. If the saved survey can't be read, the page shows the example, and the Survey menu offers the unreadable text from then on.
- A file that breaks the rules for names isn't opened. A survey that's already in the browser still opens, so that it can be mended, but until then its download doesn't.
- A file's size isn't limited, but tens of thousands of boxes crash the tab. The page then opens again with the survey that it had.
- Surveys from older builds still open. A build that has no photographs can't read a sighting or a photograph's date, and drops a photograph that has neither.
- Several tabs can be open at once. They save in turn, each on top of the last, so a change may have to wait for a busy tab. Meanwhile its form stays open, even after Cancel or Escape, and the browser asks before the tab is closed.
- A change is refused with a message if another tab has changed or removed what it was about, or has renamed the viaduct. The form keeps what was typed, but has to be opened again. An Undo that another tab has overtaken is refused too. If two tabs move the same mark, the later move stands, with no message.

**A change can still be lost without a message in these cases:**

- It's still waiting, and the browser is killed or closes the tab without asking, as a phone's may.
- Two tabs save within a few hundredths of a second, and one has no lock. A browser gives a lock only to a page that's served over https or from the same computer, and a tab that's running an older build may take none.
- A tab is closed in the instant of saving, just as another saves.
- It's made in the instant after a crashed browser opens the page, before the survey has been put back.
- The browser takes more than five seconds to tell an idle tab of another's save.

### Speed

The scripts check that a change shows within a second with 100 works and ten photographs of them all, and within ten seconds with twice as many of each, even if one observation is wrong. Either survey opens within ten seconds. At the smaller size, a letter in "Show only" takes under a second.

Two cases are known to be slow. One wrong observation in the larger survey can make hundreds of contradictions, and opening it then takes up to 8 seconds. A loop of 300 links takes 2 to 4 seconds at each change.

## What's proved

The claims speak of *pasts*, which are all the ways that the works and photographs might really have been dated and ordered. A past is *possible* if every observation that counts is true of it. These hold for every survey, however large.

| Rule | Where |
|-|-|
| **Ranges narrow just as far as the evidence requires.** A year is in the range of a work or a photograph exactly when some possible past puts it there. | `Analysis.years` |
| **Unordered means unordered.** Two works are unordered exactly when either could have come first, as with a work that has no evidence. One is earlier exactly when it is in every possible past, and the same goes for "there" and "not yet there" in a photograph. | `Analysis.order`, `Analysis.answer` |
| **The reasons are enough.** Those given for an order or a date all count, and force it by themselves, though they may not all be needed. | `why_ordered`, `why_no_earlier`, `why_no_later` |
| **Phases keep the order.** Just the works that have evidence have a phase. A work is below every later one, in any phase where it "fits as well", and works built together share their phases. While nothing is disputed, no work is higher than it has to be, and "fits as well" goes as far as it can. A phase's years take in those of its works. | `analyze`, `phase_years` |
| **The viaduct's years are right.** A work is "certainly there" or "not yet there" in a year exactly when that's so for its whole range. | `presence_after` |
| **Contradictions are real.** At least one is listed exactly when the observations that aren't set aside can't all be true, though the list may not have them all. The observations in each can't all be true, but without any one of them the rest could be. With two or more listed, an observation is named above them exactly when setting it aside would leave none. | `analyze` |
| **No side is taken.** No date or order rules out any one disputed observation, or the rest of a contradiction once any one of its observations is dropped. | `analyze` |
| **Hiding a link loses nothing.** In any view, the undisputed links that are drawn give the same order as all those between its boxes, and none follows from the rest. The same holds of the links that Evidence has in use. | `lay_out`, `analyze` |
| **The right links have lines.** They're those between two kept boxes, unless they're set aside or hidden. No disputed link is hidden, and the switch counts just those that it would add. The whole diagram hides exactly the links that Evidence calls implied. | `lay_out` |
| **A photograph takes nothing away.** If nothing is contradicted once photographs, sightings and dates have been added, then no work's range is wider, no order of two works is lost, and the same links have lines in every view. | `photographs_only_narrow`, `photographs_change_no_line` |
| **"Show only" keeps exactly the works that match,** with no number cut in two, and a blank field keeps them all. | `works_matching` |
| **A change does just what it says.** It leaves the rest of the survey alone, leaves no observation about something that's gone and no link to a photograph, and brings in no repeat, second sighting, or blank or shared name. Anything new gets a free number. The survey refuses a change only if it would break one of those rules, makes no sense or is for something that's gone, and then nothing changes. | `Survey` and its methods |
| **A file that's opened has no blank or shared name.** | `read_file` |
| **A change doesn't spoil another tab's words.** One that passes the check on other tabs loses no name or notes of a box or a photograph, and no observation, that the person hasn't seen. It says nothing of one that has since been renamed. The check passes if nobody else has touched the survey. Undo and Redo don't go through it. | `change_as_seen` |
| **The analysis finishes, and doesn't panic,** given enough memory and stack. That doesn't cover the reasons or the layout. | `analyze` |

The proofs stop at the values that these functions return. They take Stet's libraries as given, including its JSON and what `unicode` calls a digit or the same name. The compiler also checks that the field "Show only" and its button never reach the browser's storage.

Two things are checked as the page runs. Each time that a survey is read, its observations must be about things that exist, with no second sighting, and with years that are in order and have four figures. And the quick guess that finds contradictions is checked on every call, with a proved search to take over if it's wrong.

## What's only tested

- All that the page shows and does is only tested, including its forms, dragging, Undo, files and speed. So it's only tested that a form records what was meant, and that a view shows the answer for the right work.
- It's only tested that tabs take turns and lose nothing, that each change is checked against the right survey and then saved, and that the check protects the viaduct's name and arches.
- Where the boxes and lines go is only tested, and so is how a long name is cut. It's only tested that each kept work gets a box, that disputed observations hold their boxes in place, and that a phase's years are no wider than its works'.
- It's only tested that "Show only" ignores case and outer spaces, is emptied when it should be, and changes and saves nothing else.
- The claims use the code's own idea of a blank name, and of an observation that makes no sense, so those are only tested. So are the wording of dates and sentences, the order of reasons, and that the quick guess is always right.
- It's only tested that a download or an older survey opens again, that an unreadable save can be downloaded, and that a huge file leaves the saved survey alone.

The tests also compare the analysis with a search of every history of five works, or of three works and two photographs, which shares nothing with the rules or their claims.

## Finding your way in the code

The code is in site/src. The folders rules/ and drawing/ have no vars or views. In them, pasts.stet and the files called promises.stet define the words that the claims use, and proofs/ has the lemmas. notebook.stet holds the open survey and saves each change, turns.stet has the tabs take turns, and refusals.stet puts a refusal into words. The rest of the page is mostly in forms/ and views/.

The page uses Stet's look, data_table, panes, zoomable, undo, uploads, icons, dialog, toasts, tabs, menus, tooltips, shortcuts and combobox. It leaves the `graph` library, since the proofs need order and dates in one structure. "Show only" is a plain field, since a combobox picks one item and data_table's search needs a table. The question about discarding is a dialog of its own, since `dialog.confirm` lets repeated presses of Escape reach the form.
