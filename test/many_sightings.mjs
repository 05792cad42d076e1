#!/usr/bin/env node
// With 100 works and ten photographs that each have a sighting of every work, a change shows within
// a second, and so does each letter in "Show only". A page test's clock is simulated, so this times
// the built page.
import { close, in_new_tab, open_survey } from "./support/chromium.mjs";
import { dated, patches, survey_of } from "./support/surveys.mjs";

// Work n was made in 1860 + n, and the photographs were taken ten years apart.
function large_survey() {
  const photographs = [], findings = [];
  for (let work = 1; work <= 100; work++) {
    if (work % 10 === 1) findings.push(dated(work, 1860 + work));
    const object = Math.floor(work / 2);
    if (object > 0) findings.push({ link: { subject: work, contact: "overlies", object } });
  }

  for (let nth = 1; nth <= 10; nth++) {
    const photograph = 100 + nth;
    photographs.push([photograph, { name: `View ${nth}` }]);
    for (let work = 1; work <= 100; work++) {
      findings.push({ sighting: { work, is_there: work <= nth * 10, photograph } });
    }

    findings.push(dated(photograph, 1860 + nth * 10));
  }

  return survey_of({ title: "Large", works: patches(100), photographs, findings });
}

// This runs in the page. It returns the milliseconds from each click until it has been drawn.
async function time_changes() {
  const times = {};
  async function click(selector, text) {
    const target = await find(selector, text), start = performance.now();
    target.dispatchEvent(new MouseEvent("click", { bubbles: true }));
    await next_frame();
    return Math.round(performance.now() - start);
  }

  // A change waits its turn, so it may not be in the next frame. It's drawn once it's saved.
  async function change(selector, text) {
    const saved = () => localStorage[Object.keys(localStorage).find(key => key.endsWith("/survey"))];
    const before = saved(), start = performance.now();
    await click(selector, text);
    while (saved() === before) await pause(0);
    await next_frame();
    return Math.round(performance.now() - start);
  }

  times.choose_work = await click(".box[data-work='50']");
  times.set_aside = await change("[aria-label='Set aside: Patch 50 is there in View 5']");
  const years = (await find(".span")).textContent;
  times.choose_photograph = await click(".observations button", "View 5");
  times.remove_photograph = await change("[aria-label='Remove this photograph']");
  times.undo = await change("[aria-label='Undo']");
  times.open_form = await click("[aria-label='Add a photograph']");
  const name = await find("dialog input");
  name.value = "Inspection";
  name.dispatchEvent(new Event("input", { bubbles: true }));
  await click("dialog button", "Set all");
  times.save_form = await change("dialog button", "Save");
  return { years, sightings: document.querySelectorAll(".observations li").length, times };
}

// So does this, for each text that the field has as "patch 10" is typed and then taken back.
async function time_letters() {
  const field = await find(".show-only input"), letters = [];
  (await find(".box[data-work='50']")).dispatchEvent(new MouseEvent("click", { bubbles: true }));
  for (const size of [1, 2, 3, 4, 5, 6, 7, 8, 7, 6, 0]) {
    const start = performance.now();
    field.value = "patch 10".slice(0, size);
    field.dispatchEvent(new Event("input", { bubbles: true }));
    await next_frame();
    const time = Math.round(performance.now() - start);
    letters.push({ time, boxes: document.querySelectorAll(".box").length });
  }

  return letters;
}

await in_new_tab(open_survey, large_survey());
const letters = await in_new_tab(time_letters);
const { years, sightings, times } = await in_new_tab(time_changes);
console.log({ years, sightings, times, letters });

await close();
const is_quick = [...Object.values(times), ...letters.map(it => it.time)].every(time => time < 1000);
const is_narrowed = letters.map(it => it.boxes).join() === "100,100,100,100,100,100,1,1,1,100,100";
process.exit(years === "1900–1920" && sightings === 100 && is_narrowed && is_quick ? 0 : 1);
