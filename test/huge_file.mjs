#!/usr/bin/env node
// A file that's too large to work out may cost its tab, but never the survey that's saved. A page
// test can't outlive its tab, so this drives Chromium itself.
import { close, in_new_tab, open_survey } from "./support/chromium.mjs";
import { patches, survey_of } from "./support/surveys.mjs";

// This runs in the page.
async function read_title() {
  return (await find("h1")).textContent;
}

const opened = await in_new_tab(open_survey, survey_of({ title: "Ours", works: patches(1000) }));
const huge = await in_new_tab(open_survey, survey_of({ title: "Huge", works: patches(30_000) }));
const kept = await in_new_tab(read_title);
console.log({ opened, huge, kept });

await close();
process.exit(opened === "Ours" && kept === (huge ?? "Ours") ? 0 : 1);
