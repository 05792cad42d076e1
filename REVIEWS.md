# Reviews

## 2027-01-08, at 9ec4a5f

I found one bug, of speed, and no wrong date or order and no lost data.

I drove the built page in Chromium. On 800 random surveys of up to 12 works and two photographs, 227 of them contradicted, it agreed with a separate solver on years, orders, reasons for dates, hidden links, contradictions and the observations named above them. "Show only" kept the right boxes and links, and emptying it restored the diagram. I also tried odd names, double clicks, keys inside forms and menus, linking when zoomed and by touch, replacing a survey and undoing that, downloads, files that were cut short or had a repeated number, two tabs, full storage, and phone sizes.

### Bug: one mistyped year in a large survey freezes the page for a minute at each change

**Input.** Open the file that this prints with node. It has 200 works and twenty photographs of them all, which is twice the tickets' largest survey each way. No pier has more than seven works. The last photograph is dated 1808 in place of 2008.

```js
let seed = 5; const draw = n => (seed = seed * 48271 % 2147483647) % n;
const works = [], photographs = [], year = [], all = [];
const date = (work, y) => all.push({ dating: { work, years: { from: y, to: y } } });
const link = (subject, contact, object) => all.push({ link: { subject, contact, object } });
for (let w = 1; w <= 200; w++) {
  const k = (w - 1) % 7;
  works.push([w, { name: `Work ${k}, pier ${Math.ceil(w / 7)}` }]);
  year[w] = k ? Math.min(2020, year[w - 1] + 1 + draw(40)) : 1862;
  if (k) link(w, "overlies", w - 1 - draw(k)); else if (w > 1) link(w, "built_with", w - 7);
  if (w == 1 || (k && !draw(5))) date(w, year[w]);
}
for (let p = 201; p <= 220; p++) {
  const y = 1875 + (p - 201) * 7;
  photographs.push([p, { name: `View ${p - 200}` }]);
  for (let work = 1; work <= 200; work++)
    all.push({ sighting: { work, is_there: year[work] <= y, photograph: p } });
  date(p, p == 220 ? 1808 : y); // The slip: it should be 2008.
}
console.log(JSON.stringify({ title: "Slip", works, photographs, last_work: 220,
  observations: all.map((finding, i) => [i + 1, { finding }]), last_observation: all.length }));
```

**Right answer.** The contradictions, with that date named above them, in seconds. A survey's size isn't limited, a mistyped year is the slip that the page is meant to find, and with 2008 the same file opens in 0.4 s. README.md warns of minutes only for chains of hundreds of links.

**What it did.** It named the right date, above 812 contradictions, but the tab was frozen for 104 s on opening the file, 61 s on adding an unrelated box, and 62 s on a reload. Setting the date aside ended that at once. In other surveys with the same slip, a change took 2 to 3 s with 100 works and ten photographs, 12 s with 150 and fifteen, and 25 to 66 s with about 200 and twenty.

### For the owner to decide

README.md names the first four.

- **"Show only" can hide a recorded link with nothing drawn in its place.** "Tie, pier 3" cuts through "Ashlar, pier 3", and also overlies "Band course", which overlies the ashlar. "pier 3" shows the two boxes with no line, and only the switch's count hints at one.
- **The order of entry can change an answer while contradictions are open.** Wall is dated 1940 and 1950, and Patch 1900 and 1910. If "Patch overlies Wall" is entered last, Patch is marked later, though every date says otherwise. If it's entered first, they're unordered.
- **A refused form can't be saved again.** If another tab removes one work while a photograph's form has it as "there", all of that form's answers have to be entered afresh.
- **Seven boxes that were all built together** have names 8 pixels high at 1280 by 800, where the ticket asks that seven can be read.
- **A small phone leaves little room for the diagram,** until the divider is moved or it's zoomed. It's 96 pixels high at 375 by 553, and 47 at 667 by 375.
- **A long name loses its end, which is often the pier.** "Lime repointing, north face, pier 13" and "… pier 14" are drawn alike, as "Lime repointing, north face, pier…".
- **The search in Dates doesn't work as "Show only" does.** There "pier 1" finds all eight works of the ticket's survey.
