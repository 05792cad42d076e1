#!/usr/bin/env node
// With one mistyped year, the larger survey opens, reloads and takes a new box within ten seconds
// each, and the smaller takes one within a second. The slip is named, and mending it leaves none.
import { isDeepStrictEqual } from "node:util";
import { close, open_survey, open_window } from "./support/chromium.mjs";
import { fill_in, save } from "./support/forms.mjs";
import { larger, smaller } from "./support/surveys.mjs";

// This runs in the page, and returns once the page has been drawn.
async function read_suspects() {
  await find(".doubts");
  await next_frame();
  return [...document.querySelectorAll(".suspects .sentence")].map(it => it.textContent).join();
}

let is_right = true;
async function check(name, limit, wanted, steps) {
  const start = performance.now(), found = await steps(), time = Math.round(performance.now() - start);
  console.log(`${name}: ${time} ms,`, found);
  is_right &&= time < limit && isDeepStrictEqual(found, wanted);
}

for (const [survey, limit] of [[smaller, 1000], [larger, 10_000]]) {
  const window = await open_window(), size = survey.works.length, slip = "View 20 is dated 1808";
  await check(`Opening ${size} works`, 10_000, slip, async () => {
    await window.run(open_survey, { ...survey, title: `${size} works` });
    return window.run(read_suspects);
  });
  if (!is_right) break;

  await check("Reloading", 10_000, slip, () => window.reload().then(() => window.run(read_suspects)));

  // The new box is chosen, which puts the list away. After the correction there's nothing to list.
  const shown = { boxes: size + 1, lists_contradictions: false };
  await window.run(fill_in, ["[aria-label='Add a box']", "Cope"]);
  await check("Adding a box", limit, shown, () => window.run(save));
  await window.run(async () => (await find(".reminder")).click());
  await window.run(fill_in, [`.suspects [aria-label='Correct: ${slip}']`, "2008"]);
  await check("Correcting it", limit, shown, () => window.run(save));
  await window.close();
}

await close();
process.exit(is_right ? 0 : 1);
