// Two rows are set aside in one window and a box is saved in another, while both are still working
// out the change before. A page test's tabs are never busy, so this drives Chromium itself.
import { setTimeout as sleep } from "node:timers/promises";
import { open_survey, open_window } from "./chromium.mjs";

// This runs in the page. It waits a while for all three changes, and returns those that it has.
async function read_changes() {
  const shown = selector => [...document.querySelectorAll(selector)];
  async function on_screen(name, mark, read, wanted) {
    (await find("[role=tab]", name)).click();
    await find(mark);
    for (let tries = 0; tries < 50 && read() !== wanted; tries++) await pause(100);
    return read();
  }

  const read_rows = () => shown("tbody tr")
    .flatMap((row, at) => row.querySelector("[aria-label^='Put back']") ? [at + 1] : []).join();
  const rows = await on_screen("Evidence", "tbody tr", read_rows, "2,3");
  const boxes = await on_screen("Sequence", ".box", () => shown(".box[aria-label^='From B']").length, 1);
  return `rows ${rows}, boxes ${boxes}, messages ${shown(".toast, dialog").length}`;
}

async function keeps_all(survey, gap, order) {
  const a = await open_window();
  await a.run(open_survey, { ...survey, title: `${survey.works.length}, ${gap}, ${order}` });
  const b = await open_window();
  await b.click("[aria-label='Add a box']");
  await b.run(() => find("dialog input").then(() => {}));
  await b.type("From B");
  await a.click("[role=tab]", "Evidence");
  const steps = {
    second: await a.aim_at("tbody tr:nth-child(2) [aria-label^='Set aside']"),
    third: await a.aim_at("tbody tr:nth-child(3) [aria-label^='Set aside']"),
    save: await b.aim_at("dialog button", "Save"),
  };

  await Promise.all(order.map((step, at) => sleep(at * gap).then(steps[step])));
  const ends = await Promise.all([a.run(read_changes), b.run(read_changes)]);
  await b.close();
  await a.reload();
  ends.push(await a.run(read_changes));
  await a.close();
  console.log(`${survey.works.length} works, ${gap} ms apart, ${order}:`, ends);
  return ends.every(end => end === "rows 2,3, boxes 1, messages 0");
}

export async function keeps_all_at_any_pace(survey) {
  let is_kept = true;
  for (const gap of [1000, 300]) {
    for (const order of [["second", "third", "save"], ["second", "save", "third"]]) {
      is_kept = await keeps_all(survey, gap, order) && is_kept;
    }
  }

  return is_kept;
}
