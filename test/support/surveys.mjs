import { seeded } from "./random.mjs";

// A survey as a file has it. Each work and photograph is a number and its fields, and the findings
// are numbered from 1.
export function survey_of({ title, works, photographs = [], findings = [] }) {
  const observations = findings.map((finding, at) => [at + 1, { finding }]);
  const last_work = Math.max(...[...works, ...photographs].map(([number]) => number));
  return { title, works, photographs, observations, last_work, last_observation: findings.length };
}

// Works that are named "Patch 1", "Patch 2" and so on, after their numbers.
export function patches(count) {
  return Array.from({ length: count }, (_, at) => [at + 1, { name: `Patch ${at + 1}` }]);
}

export const dated = (work, year) => ({ dating: { work, years: { from: year, to: year } } });

// Works in piers of seven, and photographs of them all, where View 20 is dated 1808 in place of 2008.
function mistyped_survey(work_count, photograph_step) {
  const { below } = seeded(5);
  const works = [], photographs = [], year = [], findings = [];
  const link = (subject, contact, object) => findings.push({ link: { subject, contact, object } });
  for (let work = 1; work <= work_count; work++) {
    const nth = (work - 1) % 7;
    works.push([work, { name: `Work ${nth}, pier ${Math.ceil(work / 7)}` }]);
    year[work] = nth ? Math.min(2020, year[work - 1] + 1 + below(40)) : 1862;
    if (nth) link(work, "overlies", work - 1 - below(nth));
    else if (work > 1) link(work, "built_with", work - 7);
    if (work === 1 || (nth && !below(5))) findings.push(dated(work, year[work]));
  }

  for (let photograph = 200 + photograph_step; photograph <= 220; photograph += photograph_step) {
    const taken = 1875 + (photograph - 201) * 7;
    photographs.push([photograph, { name: `View ${photograph - 200}` }]);
    for (let work = 1; work <= work_count; work++) {
      findings.push({ sighting: { work, is_there: year[work] <= taken, photograph } });
    }

    findings.push(dated(photograph, photograph === 220 ? 1808 : taken));
  }

  return survey_of({ title: "Slip", works, photographs, findings });
}

export const smaller = mistyped_survey(100, 2);
export const larger = mistyped_survey(200, 1);
