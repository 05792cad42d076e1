// Works in piers of seven, and photographs of them all, where View 20 is dated 1808 in place of 2008.
// This is the survey of REVIEWS.md, whose smaller form has every second photograph.
function mistyped_survey(work_count, photograph_step) {
  let seed = 5;
  const draw = n => (seed = seed * 48271 % 2147483647) % n;
  const works = [], photographs = [], year = [], findings = [];
  const date = (work, y) => findings.push({ dating: { work, years: { from: y, to: y } } });
  const link = (subject, contact, object) => findings.push({ link: { subject, contact, object } });
  for (let work = 1; work <= work_count; work++) {
    const nth = (work - 1) % 7;
    works.push([work, { name: `Work ${nth}, pier ${Math.ceil(work / 7)}` }]);
    year[work] = nth ? Math.min(2020, year[work - 1] + 1 + draw(40)) : 1862;
    if (nth) link(work, "overlies", work - 1 - draw(nth));
    else if (work > 1) link(work, "built_with", work - 7);
    if (work === 1 || (nth && !draw(5))) date(work, year[work]);
  }

  for (let photograph = 200 + photograph_step; photograph <= 220; photograph += photograph_step) {
    const taken = 1875 + (photograph - 201) * 7;
    photographs.push([photograph, { name: `View ${photograph - 200}` }]);
    for (let work = 1; work <= work_count; work++) {
      findings.push({ sighting: { work, is_there: year[work] <= taken, photograph } });
    }

    date(photograph, photograph === 220 ? 1808 : taken);
  }

  const observations = findings.map((finding, at) => [at + 1, { finding }]);
  const counts = { last_work: 220, last_observation: observations.length };
  return { title: "Slip", works, photographs, observations, ...counts };
}

export const smaller = mistyped_survey(100, 2);
export const larger = mistyped_survey(200, 1);
