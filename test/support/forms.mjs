// These run in the page, and return once it has been drawn.
export async function fill_in([button, text]) {
  (await find(button)).click();
  const field = await find("dialog input");
  field.value = text;
  field.dispatchEvent(new Event("input", { bubbles: true }));
  await new Promise(drawn => requestAnimationFrame(() => setTimeout(drawn)));
}

// Returns how many boxes there then are, and how many lists of contradictions.
export async function save() {
  (await find("dialog button", "Save")).click();
  while (document.querySelector("dialog")) await new Promise(resume => setTimeout(resume, 5));
  await new Promise(drawn => requestAnimationFrame(() => setTimeout(drawn)));
  return ["box", "doubts"].map(name => document.querySelectorAll(`.${name}`).length).join();
}
