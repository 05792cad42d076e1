#!/usr/bin/env node
// A file that's too large to work out may cost its tab, but never the survey that's saved. A page
// test can't outlive its tab, so this drives Chromium itself.
import { close, in_new_tab, open_survey } from "./support/chromium.mjs";

// This runs in the page.
async function read_title() {
  return (await find("h1")).textContent;
}

function survey_of(title, count) {
  const works = Array.from({ length: count }, (_, at) => [at + 1, { name: `Patch ${at + 1}` }]);
  return { title, works, observations: [], last_work: count, last_observation: 0 };
}

const opened = await in_new_tab(open_survey, survey_of("Ours", 1000));
const huge = await in_new_tab(open_survey, survey_of("Huge", 30_000));
const kept = await in_new_tab(read_title);
console.log({ opened, huge, kept });

await close();
process.exit(opened === "Ours" && kept === (huge ?? "Ours") ? 0 : 1);
