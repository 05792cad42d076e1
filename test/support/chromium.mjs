// Serves the built site, and drives Chromium through it, with little memory to run out of.
import { spawn } from "node:child_process";
import { once } from "node:events";
import fs from "node:fs";
import http from "node:http";
import net from "node:net";
import os from "node:os";
import path from "node:path";
import { setTimeout as sleep } from "node:timers/promises";

// Scripts are started side by side, and one browser would spoil another's timings. So each waits
// until it can listen under this name, which is free again however it ends. Only Linux has such names.
while (process.platform === "linux") {
  const turn = net.createServer().listen("\0masonry-scripts");
  const problem = await once(turn, "listening").then(() => {}, error => error);
  if (problem?.code !== "EADDRINUSE") break;
  await sleep(200);
}

const types = { ".html": "text/html", ".js": "text/javascript", ".css": "text/css" };
const server = http.createServer((request, response) => {
  const file = path.join(process.env.SITE, request.url === "/" ? "index.html" : request.url);
  if (!fs.existsSync(file)) return response.writeHead(404).end();
  response.setHeader("content-type", types[path.extname(file)] ?? "application/octet-stream");
  response.end(fs.readFileSync(file));
});
await once(server.listen(0, "127.0.0.1"), "listening");

const profile = fs.mkdtempSync(path.join(os.tmpdir(), "masonry-"));
const chromium = spawn(
  process.env.CHROME_PATH ?? "chromium",
  [
    "--headless", "--no-sandbox", "--remote-debugging-pipe", `--user-data-dir=${profile}`,
    "--disable-breakpad", "--js-flags=--max-old-space-size=128",
  ],
  { stdio: ["ignore", "ignore", "ignore", "pipe", "pipe"], timeout: 240_000 },
);
await once(chromium, "spawn").catch(() => {
  fs.writeFileSync(process.env.SKIP_FILE, "There's no Chromium.");
  process.exit(0);
});

// Each call waits for its reply, or else for its tab to crash.
const calls = new Map();
let unread = "";
chromium.stdio[4].setEncoding("utf8").on("data", text => {
  const messages = (unread + text).split("\0");
  unread = messages.pop();
  for (const message of messages.map(it => JSON.parse(it))) {
    calls.get(message.id)?.finish(message.result);
    if (message.method !== "Inspector.targetCrashed") continue;
    for (const call of calls.values()) if (call.sessionId === message.sessionId) call.finish();
  }
});

function call(method, params, sessionId) {
  const id = calls.size + 1;
  chromium.stdio[3].write(JSON.stringify({ id, method, params, sessionId }) + "\0");
  return Promise.race([new Promise(finish => calls.set(id, { finish, sessionId })), sleep(60_000)]);
}

// Opens the page in a window of its own.
export async function open_window() {
  const options = { url: "about:blank", newWindow: true, width: 1280, height: 900 };
  const { targetId } = await call("Target.createTarget", options);
  const { sessionId } = await call("Target.attachToTarget", { targetId, flatten: true });
  const send = (method, params) => call(method, params, sessionId);
  await send("Inspector.enable");
  const load = () => send("Page.navigate", { url: `http://127.0.0.1:${server.address().port}/` });
  await load();

  // Runs `steps` in the page, where it can call `find`, `pause` and `next_frame`. Returns undefined
  // if it crashes or hangs.
  async function run(steps, argument) {
    const expression = `${find}; ${pause}; ${next_frame}; (${steps})(${JSON.stringify(argument)})`;
    const evaluation = { expression, awaitPromise: true, returnByValue: true };
    return (await send("Runtime.evaluate", evaluation))?.result.value;
  }

  // Finds a control, and returns a function that clicks there with the mouse. A busy page hears
  // such a click ahead of other news, as it does a person's.
  async function aim_at(selector, text = "") {
    const place = await run(async ([selector, text]) => {
      const { x, y, width, height } = (await find(selector, text)).getBoundingClientRect();
      return { x: x + width / 2, y: y + height / 2 };
    }, [selector, text]);
    const mouse = type => send("Input.dispatchMouseEvent", { type, button: "left", clickCount: 1, ...place });
    return () => Promise.all([mouse("mousePressed"), mouse("mouseReleased")]);
  }

  return {
    send, run, aim_at, reload: load,
    click: async (selector, text) => (await aim_at(selector, text))(),
    type: text => send("Input.insertText", { text }),
    close: () => call("Target.closeTarget", { targetId }),
  };
}

// Runs `steps` in a new tab. Returns undefined if the tab crashes or hangs.
export async function in_new_tab(steps, argument) {
  const tab = await open_window(), answer = await tab.run(steps, argument);
  await tab.close();
  return answer;
}

// These four run in the page.
function pause(time) {
  return new Promise(resume => setTimeout(resume, time));
}

// Waits until the page has been drawn.
function next_frame() {
  return new Promise(drawn => requestAnimationFrame(() => setTimeout(drawn)));
}

async function find(selector, text = "") {
  for (;;) {
    const found = [...document.querySelectorAll(selector)].find(it => it.textContent.includes(text));
    if (found) return found;
    await pause(20);
  }
}

export async function open_survey(survey) {
  (await find("[aria-label='Survey menu']")).click();
  const field = await find("input[type=file]");
  const chosen = new DataTransfer();
  chosen.items.add(new File([JSON.stringify(survey)], "survey.json"));
  field.files = chosen.files;
  field.dispatchEvent(new Event("change", { bubbles: true }));
  find("dialog button", "Replace").then(button => button.click());
  return (await find("h1", survey.title)).textContent;
}

export async function close() {
  call("Browser.close");
  await once(chromium, "exit");
  fs.rmSync(profile, { recursive: true, force: true, maxRetries: 5 });
}
