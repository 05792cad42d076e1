#!/usr/bin/env node
// Three windows each make a change at about the same moment, and are kept busy for a drawn time
// before or after it. However that falls, they all end with the same survey, and each change is in
// it, unless it clashed and its own window says so.
import { setTimeout as sleep } from "node:timers/promises";
import { close, open_survey, open_window } from "./support/chromium.mjs";
import { seeded } from "./support/random.mjs";
import { patches, survey_of } from "./support/surveys.mjs";

const { pick } = seeded(1);

// Box n has one date, which is row n of Evidence.
function dated_boxes(count) {
  const works = patches(count);
  const findings = works.map(([work]) => ({ dating: { work, years: { from: 1900 } } }));
  return survey_of({ title: "Busy", works, findings });
}

// These three run in the page.
function stay_busy(time) {
  for (const start = performance.now(); performance.now() - start < time;);
}

async function read_survey() {
  const labels = selector => [...document.querySelectorAll(selector)].map(it => it.ariaLabel);
  (await find("[role=tab]", "Sequence")).click();
  await find(".box");
  const boxes = labels(".box").map(label => label.split(",")[0]);
  (await find("[role=tab]", "Evidence")).click();
  await find("tbody tr");
  return [...boxes, ...labels("tbody [aria-label^='Put back']")];
}

async function take_message() {
  const message = document.querySelector("dialog .alert, .toast")?.textContent;
  if (document.querySelector("dialog")) (await find("dialog button", "Cancel")).click();
  return message;
}

// Each takes all the steps but the last click, and says what shows once the change is made.
async function add_box(window, name) {
  await window.click("[aria-label='Add a box']");
  await window.run(() => find("dialog input").then(() => {}));
  await window.type(name);
  return { click: await window.aim_at("dialog button", "Save"), sign: name };
}

async function toggle_row(window, row, before) {
  const sign = `Put back: Patch ${row} is dated 1900 or later`;
  const click = await window.aim_at(`tbody tr:nth-child(${row}) [aria-label*=': Patch']:nth-child(2)`);
  return { click, sign, is_removal: before.includes(sign) };
}

async function act(window, { click }, [delay, before, after]) {
  await sleep(delay);
  const busy = before ? window.run(stay_busy, before) : sleep(0);
  await sleep(20);
  await Promise.all([busy, click()]);
  await window.run(stay_busy, after);
}

const windows = [await open_window()];
await windows[0].run(open_survey, dated_boxes(3));
windows.push(await open_window(), await open_window());
const read_all = () => Promise.all(windows.map(window => window.run(read_survey)));

let [before] = await read_all(), faults = 0;
for (let round = 1; round <= 14; round++) {
  const changes = [];
  for (const [at, window] of windows.entries()) {
    // Two boxes of one name clash.
    const name = pick([`Box ${round}`, `Box ${round}`, `Box ${round}.${at}`, undefined, undefined]);
    changes.push(await (name ? add_box(window, name) : toggle_row(window, at + 1, before)));
  }

  const timings = windows.map(() => [pick([0, 0, 100]), pick([0, 400, 400]), pick([0, 0, 400])]);
  await Promise.all(windows.map((window, at) => act(window, changes[at], timings[at])));

  // No window may still be at work on its change.
  for (const window of windows) {
    await window.run(async () => {
      while (document.querySelector("[aria-busy=true]")) await pause(20);
    });
  }

  const wanted = new Set(before);
  for (const { sign, is_removal } of changes) is_removal ? wanted.delete(sign) : wanted.add(sign);
  const is_right = end => end.length === wanted.size && end.every(sign => wanted.has(sign));
  const messages = await Promise.all(windows.map(window => window.run(take_message)));
  let ends = await read_all();
  for (let tries = 0; tries < 20 && !ends.every(is_right); tries++) ends = await sleep(100).then(read_all);

  // Of the windows that made the same change, all but one have to be told.
  const untold = changes.filter((_, at) => !messages[at]).map(it => it.sign).sort();
  const distinct = [...new Set(changes.map(it => it.sign))].sort();
  if (!ends.every(is_right) || untold.join() !== distinct.join()) {
    faults += 1;
    console.log({ round, changes: changes.map(it => it.sign), timings, messages, ends });
  }

  [before] = ends;
}

await windows[0].reload();
const reloaded = await windows[0].run(read_survey);
console.log({ faults, reloaded });
await close();
process.exit(faults === 0 && reloaded.join() === before.join() ? 0 : 1);
