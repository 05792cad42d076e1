# Masonry Repair Sequence

A web page that turns scattered observations of an old viaduct, and a few dated records, into building phases. It has no server. It's written in Stet, whose pages are experimental, and has been tried only in Chromium.

    stet run --watch    # serves it at http://127.0.0.1:8080
    stet test
    stet prove
    stet release        # writes the site to site/dist

## Using it

It opens with an invented viaduct, which has one contradiction to settle.

- **Add a box** for each patch, mortar or tie. **Drag one box onto another** to say that it overlies it, cuts through it or was built with it. On a touch screen, tap the box first. "Add a link" does the same from the keyboard.
- **Choose a box** to date it. Every other box is then marked earlier, later, together or unordered, and you can ask why of any date or order.
- **Sequence** is the diagram, with the oldest work at the bottom. **Dates** has the years open to each work. **Viaduct** lets you mark where each one is, and shows what stood in any year. **Evidence** lists the observations.
- **Contradictions** are listed beside all of these. Correct an observation, set it aside or remove it.

The browser keeps one survey. The Survey menu downloads it, opens another or starts afresh. Undo goes back 200 changes, until the page is reloaded or another tab changes the survey.

## How it reads the evidence

The brief leaves these open, so they're decisions that its owner may want to review.

- Whatever overlies or cuts a work is later than it, but **may be of the same year**. A patch over work of 1891 is "1891 or later".
- **Dates are evidence of order too,** if two works' ranges have no year in common. Two works that are both dated 1891 are unordered.
- Nothing is assumed, not even that a work is older than today, so a range can be open at either end. A year has four figures.
- A link is hidden only if other **links** imply it, and never because of dates.
- **The page takes no side in a contradiction.** No date or order rests on any observation in it until it's settled. Those observations do still hold their boxes in their phases, as far as they can, so that one mistake doesn't make the diagram collapse. Where contradictions overlap, settling one may reveal another.
- A work goes in the first phase that the evidence allows, so **a higher phase doesn't always mean later**. A work with no evidence has no phase.
- No two boxes may have the same name.

## What's proved

The rules are in site/src/rules. Their claims are about *histories*, which are all the ways that the works might really have been dated and ordered. facts.stet says when a fact is true of one. The proofs hold for any number of works, and don't say that a calculation finishes, or how soon.

| Rule | Where |
|-|-|
| **Hiding a link loses nothing.** The links that are kept allow exactly the same histories as all the links do. | `essential_links` |
| **Ranges narrow only as the evidence requires, and as far.** A year is in a work's range exactly when some history that fits the facts puts the work in that year. | `deduce`, `spans_are_exact` |
| **Unordered means unordered.** Two works are unordered exactly when either could have come first. One is earlier exactly when it's earlier in every history that fits. | `deduce`, `orders_are_exact` |
| **Contradictions are real.** At least one is found exactly when no history fits the evidence. Each one's observations can't all be true, and without any one of them the rest could be. Every other observation is trusted, and those agree. | `sift`, `find_clash` |
| **Phases keep the order that they're given.** An earlier work is in an earlier phase, works built together share one, and none is later than it has to be. | `phases_of` |
| Every observation is about works that exist. Removing a work removes just the observations that mention it. | `Survey` |
| A work is "certainly there" or "not yet there" in a year only if that's so for its whole range. | `presence_after` |

## What's only tested

- Turning a survey into facts, and the answers back into works, in analysis.stet. That's compared with a search of every history of three works, and with the example, worked out by hand.
- On generated surveys: that every implied link is hidden, that no conclusion takes a side in a dispute, that the phases keep every known order during one, and that the reasons given for a conclusion are enough for it.
- The layout, and all that the page shows and does, including its forms, dragging, undo, files and two tabs at once.

Everything is worked out afresh at each change. By hand, that measured under 0.2 s with 100 works. With 300 it was 0.3 s, or 1.5 s with six contradictions.

## The code

In site/src, rules/ and drawing/ have no vars or views. notebook.stet holds the open survey, and forms/ and views/ have the rest of the page.

It uses Stet's look, data_table, panes, zoomable, undo, uploads, icons, dialog, toasts, tabs, menus, tooltips, shortcuts and combobox. The `graph` library was left, since the proofs need order and dates in one structure.
