# Reviews

## 2027-01-08, at 9ec4a5f

I found one bug, of speed, and no wrong date or order and no lost data.

I drove the built page in Chromium. On 800 random surveys of up to 12 works and two photographs, 227 of them contradicted, it agreed with a separate solver on years, orders, reasons for dates, hidden links, contradictions and the observations named above them. "Show only" kept the right boxes and links, and emptying it restored the diagram. I also tried odd names, double clicks, keys inside forms and menus, linking when zoomed and by touch, replacing a survey and undoing that, downloads, files that were cut short or had a repeated number, two tabs, full storage, and phone sizes.

### Bug: one mistyped year in a large survey freezes the page for a minute at each change

**Input.** Open the file that this prints with node. It has 200 works and twenty photographs of them all, which is twice the tickets' largest survey each way. No pier has more than seven works. The last photograph is dated 1808 in place of 2008.

```js
let seed = 5; const draw = n => (seed = seed * 48271 % 2147483647) % n;
const works = [], photographs = [], year = [], all = [];
const date = (work, y) => all.push({ dating: { work, years: { from: y, to: y } } });
const link = (subject, contact, object) => all.push({ link: { subject, contact, object } });
for (let w = 1; w <= 200; w++) {
  const k = (w - 1) % 7;
  works.push([w, { name: `Work ${k}, pier ${Math.ceil(w / 7)}` }]);
  year[w] = k ? Math.min(2020, year[w - 1] + 1 + draw(40)) : 1862;
  if (k) link(w, "overlies", w - 1 - draw(k)); else if (w > 1) link(w, "built_with", w - 7);
  if (w == 1 || (k && !draw(5))) date(w, year[w]);
}
for (let p = 201; p <= 220; p++) {
  const y = 1875 + (p - 201) * 7;
  photographs.push([p, { name: `View ${p - 200}` }]);
  for (let work = 1; work <= 200; work++)
    all.push({ sighting: { work, is_there: year[work] <= y, photograph: p } });
  date(p, p == 220 ? 1808 : y); // The slip: it should be 2008.
}
console.log(JSON.stringify({ title: "Slip", works, photographs, last_work: 220,
  observations: all.map((finding, i) => [i + 1, { finding }]), last_observation: all.length }));
```

**Right answer.** The contradictions, with that date named above them, in seconds. A survey's size isn't limited, a mistyped year is the slip that the page is meant to find, and with 2008 the same file opens in 0.4 s. README.md warns of minutes only for chains of hundreds of links.

**What it did.** It named the right date, above 812 contradictions, but the tab was frozen for 104 s on opening the file, 61 s on adding an unrelated box, and 62 s on a reload. Setting the date aside ended that at once. In other surveys with the same slip, a change took 2 to 3 s with 100 works and ten photographs, 12 s with 150 and fifteen, and 25 to 66 s with about 200 and twenty.

### For the owner to decide

README.md names the first four.

- **"Show only" can hide a recorded link with nothing drawn in its place.** "Tie, pier 3" cuts through "Ashlar, pier 3", and also overlies "Band course", which overlies the ashlar. "pier 3" shows the two boxes with no line, and only the switch's count hints at one.
- **The order of entry can change an answer while contradictions are open.** Wall is dated 1940 and 1950, and Patch 1900 and 1910. If "Patch overlies Wall" is entered last, Patch is marked later, though every date says otherwise. If it's entered first, they're unordered.
- **A refused form can't be saved again.** If another tab removes one work while a photograph's form has it as "there", all of that form's answers have to be entered afresh.
- **Seven boxes that were all built together** have names 8 pixels high at 1280 by 800, where the ticket asks that seven can be read.
- **A small phone leaves little room for the diagram,** until the divider is moved or it's zoomed. It's 96 pixels high at 375 by 553, and 47 at 667 by 375.
- **A long name loses its end, which is often the pier.** "Lime repointing, north face, pier 13" and "… pier 14" are drawn alike, as "Lime repointing, north face, pier…".
- **The search in Dates doesn't work as "Show only" does.** There "pier 1" finds all eight works of the ticket's survey.

## 2027-01-08, at 9efb637

I found one bug, which loses a change, and no wrong date or phase. The code is the same as at the review above, so its bug still stands.

I drove the built page in Chromium, where that review hadn't looked. About 14,000 random clicks, drags and keys, in one window and in two, brought no panic, no stale diagram and no wrong Undo. On 547 random surveys of up to 24 works, no box overlapped another or left the sheet, and each line joined the right boxes and ran behind none. On those that were made without a slip, the phases, Dates and Viaduct agreed with a separate solver. I also tried killing the browser just after a change, Back, a frozen tab, the 200 steps of Undo, odd years, huge numbers in a file, marks and arches, Evidence's filter and dark mode. With 100 works and ten photographs, a change took about 0.3 s, or up to 3.2 s with any of several kinds of slip.

### Bug: with two windows open, a change made while the page is busy is lost without warning

**Input.** Use the script above for 100 works and ten photographs: change both `<= 200` to `<= 100`, and count the photographs by `let p = 202; p <= 220; p += 2`. Keep the mistyped year, so that a change takes about 3 s. Open that file in window A, and then open the page in window B too. In B, begin to add the box "From B", and in A go to Evidence. Then, a second apart:

1. In A, set aside the second row.
2. In A, set aside the third row.
3. In B, press Save.

**Right answer.** Both rows are set aside, and the box is added. README.md says that several tabs can be open at once, and that a change which clashes is refused with a message. These don't even clash.

**What it did.** It saved the third row as set aside, and then undid that by itself. Neither window gave a message, A's Undo was disabled, and a reload didn't bring the change back. That happened in all seven runs, two of them with steps 2 and 3 swapped. With the 200 works of the script as it stands, and steps 1, 3 and 2 made 15 s apart, it was the box that was lost: B saved it and showed it, and then it was gone.

Nothing was lost when I waited for A to show each change, or with the year put right. In a small survey, I lost a box only by saving in both windows within a few hundredths of a second.

### For the owner to decide

- **Escape closes a form without asking.** In a new photograph's form, that throws away the name and every answer, and Undo can't bring them back.
- **Names that differ only in their inner spaces look alike.** "Patch, pier 3" can be added again with two spaces before the 3. "Show only" for "pier 3" then leaves it out, as it does a name that was pasted with a no-break space there.
- **Delete removes the chosen work, and not the one with the focus.** With "Ashlar, pier 1" chosen and the focus on another work's mark, it removed the ashlar and its nine observations. It says so, and Undo brings them back.
- **Dates can list the oldest photograph last.** One of "1880 or earlier" comes after those of 1930 and 1990.
- **A zoomed drawing doesn't follow the focus.** Tab goes to boxes that are out of sight, and "Add its mark" can put the mark out of sight too.
- **A long viaduct is hard to mark.** With 21 arches, the drawing is 132 pixels high at 1280 by 800, and a mark is 8 wide until it's zoomed. On a phone it's 55 pixels high.
