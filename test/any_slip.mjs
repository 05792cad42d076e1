#!/usr/bin/env node
// Whichever one observation is wrong, and however, a change takes under a second with 100 works and
// ten photographs, and under ten with twice as many of each. Opening takes under ten with either.
import { close, open_survey, open_window } from "./support/chromium.mjs";
import { fill_in, save } from "./support/forms.mjs";
import { seeded } from "./support/random.mjs";
import { larger, smaller, survey_of } from "./support/surveys.mjs";

const { pick } = seeded(Number(process.env.SEED ?? 7));

function misdate({ years }) {
  years.from = years.to = years.to + pick([-200, -100, -40, 40, 100, 200]);
}

// Each picks the findings that it could spoil, and spoils one.
const slips = [
  [it => it.dating?.work > 200, it => misdate(it.dating)],
  [it => it.dating?.work <= 200, it => misdate(it.dating)],
  [it => it.link?.contact === "overlies", ({ link }) => [link.subject, link.object] = [link.object, link.subject]],
  [it => it.sighting, it => it.sighting.is_there = !it.sighting.is_there],
];

function with_slip(survey, [applies, spoil], title) {
  const findings = structuredClone(survey.observations.map(([_, it]) => it.finding));
  findings.at(-1).dating.years = { from: 2008, to: 2008 };
  const wrong = pick(findings.filter(applies));
  spoil(wrong);
  if (pick([true, false])) findings.reverse();
  return [survey_of({ ...survey, title, findings }), JSON.stringify(wrong)];
}

async function time(steps) {
  const start = performance.now();
  return await steps() === undefined ? Infinity : Math.round(performance.now() - start);
}

const window = await open_window();
let is_quick = true;
for (const [whole, limit, rounds] of [[smaller, 1000, 3], [larger, 10_000, 1]]) {
  for (let nth = 0; is_quick && nth < rounds * slips.length; nth++) {
    const [survey, wrong] = with_slip(whole, slips[nth % slips.length], `${limit}, slip ${nth}.`);
    const opening = await time(() => window.run(open_survey, survey));
    await window.run(fill_in, ["[aria-label='Add a box']", "Cope"]);
    const change = await time(() => window.run(save));
    const count = await window.run(() => parseInt(document.querySelector(".reminder")?.textContent) || 0);
    console.log(`${survey.works.length} works, ${wrong}: ${count} contradictions, ${opening} ms, ${change} ms`);
    is_quick = opening < 10_000 && change < limit;
  }
}

await close();
process.exit(is_quick ? 0 : 1);
