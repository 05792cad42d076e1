// These run in the page, and return once it has been drawn.
export async function fill_in([button, text]) {
  (await find(button)).click();
  const field = await find("dialog input");
  field.value = text;
  field.dispatchEvent(new Event("input", { bubbles: true }));
  await next_frame();
}

export async function save() {
  (await find("dialog button", "Save")).click();
  while (document.querySelector("dialog")) await pause(5);
  await next_frame();
  const count = selector => document.querySelectorAll(selector).length;
  return { boxes: count(".box"), lists_contradictions: count(".doubts") > 0 };
}
