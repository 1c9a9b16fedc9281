#!/usr/bin/env node
// Works the built site from two tabs of one Chromium window. A page test's hidden tab still has the
// browser's focus, so only this shows what happens to a tab that's really in the background.
import assert from "node:assert/strict";
import { spawn } from "node:child_process";
import { once } from "node:events";
import { mkdtemp, readFile, rm } from "node:fs/promises";
import { createServer } from "node:http";
import { tmpdir } from "node:os";
import { extname, join } from "node:path";
import { setTimeout as sleep } from "node:timers/promises";

const types = { ".html": "text/html", ".js": "text/javascript", ".svg": "image/svg+xml" };
const server = createServer(async (request, response) => {
  const file = join(process.env.SITE, request.url);
  const body = await readFile(file).catch(() => null);
  response.writeHead(body ? 200 : 404, { "content-type": types[extname(file)] ?? "text/plain" });
  response.end(body);
});
await once(server.listen(0, "127.0.0.1"), "listening");

const profile = await mkdtemp(join(tmpdir(), "background-tab-"));
const flags = ["--headless", "--remote-debugging-pipe", "--window-size=1440,1100"];
if (process.env.STET_NO_BROWSER_SANDBOX === "1") flags.push("--no-sandbox");
const chromium = spawn(process.env.CHROME_PATH ?? "chromium", [...flags, `--user-data-dir=${profile}`], {
  stdio: ["ignore", "ignore", "ignore", "pipe", "pipe"],
  timeout: 240_000,
});

// Chromium's DevTools protocol is JSON, with a zero byte after each message.
const waiting = [];
let unread = "";
chromium.stdio[4].setEncoding("utf8").on("data", text => {
  const messages = (unread + text).split("\0");
  unread = messages.pop();
  for (const message of messages.map(it => JSON.parse(it))) waiting[message.id]?.(message);
});
const exited = once(chromium, "exit").then(() => ({ error: "Chromium has stopped" }));

async function send(method, params, sessionId) {
  const reply = new Promise(resolve => {
    const id = waiting.push(resolve) - 1;
    chromium.stdio[3].write(JSON.stringify({ id, method, params, sessionId }) + "\0");
  });
  const { result, error } = await Promise.race([reply, exited]);
  assert.ifError(error);
  return result;
}

// Each browser context has its own storage, and so starts from the first plan.
async function openTab(browserContextId) {
  const url = `http://127.0.0.1:${server.address().port}/index.html`;
  const { targetId } = await send("Target.createTarget", { url, browserContextId });
  const { sessionId } = await send("Target.attachToTarget", { targetId, flatten: true });
  const call = (method, params) => send(method, params, sessionId);
  const read = async expression =>
    (await call("Runtime.evaluate", { expression, returnByValue: true })).result.value;

  const tab = {
    read,
    show: () => call("Page.bringToFront"),

    // Waits up to 20 seconds for an expression to have this value.
    async expect(expression, wanted) {
      for (let i = 0; i < 400 && (await read(expression)) !== wanted; i++) await sleep(50);
      assert.equal(await read(expression), wanted, expression);
    },

    async click(element) {
      const box = await read(`${element}.getBoundingClientRect().toJSON()`);
      const at = { x: box.x + box.width / 2, y: box.y + box.height / 2, button: "left", clickCount: 1 };
      for (const type of ["mousePressed", "mouseReleased"]) await call("Input.dispatchMouseEvent", { type, ...at });
    },

    async press(key) {
      const windowsVirtualKeyCode = key === "Tab" ? 9 : 0;
      for (const type of ["keyDown", "keyUp"]) await call("Input.dispatchKeyEvent", { type, key, windowsVirtualKeyCode });
    },
  };

  // The search has answered, so the page's script is running.
  await tab.expect(`${button("Use winter plan")} != null`, true);
  return tab;
}

const station = name => `document.querySelector('[aria-label="Station ${name}"] .head')`;
const button = text => `[...document.querySelectorAll("button")].find(it => it.textContent == "${text}")`;
const names = selector => `[...document.querySelectorAll("${selector}")].map(it => it.textContent).join()`;
const marked = `[".station.chosen", ".station:focus-visible"]
  .map(selector => document.querySelector(selector).getAttribute("transform")).join()`;
const book = `[...document.querySelectorAll(".stations tbody tr")]
  .map(row => [...row.cells].slice(0, 3).map(cell => cell.textContent).join(" ")).join("; ")`;

// Opens the page, takes some steps, and comes back once a second tab has relettered from each station.
async function afterRelettering(steps, firsts) {
  const { browserContextId } = await send("Target.createBrowserContext");
  const tab = await openTab(browserContextId);
  await steps(tab);

  const other = await openTab(browserContextId);
  await tab.expect("document.hidden && !document.hasFocus()", true);
  for (const name of firsts) {
    await other.click(station(name));
    await other.click(button(`Reletter from ${name}`));
    await other.expect(names(".station.chosen"), "A");
  }

  await tab.expect(book, await other.read(book));
  await tab.show();
  await tab.expect("document.hasFocus()", true);
  return tab;
}

try {
  const tab = await afterRelettering(it => it.click(station("C")), ["E"]);
  await tab.press("ArrowUp");
  await tab.expect(book, "A 4,475 5,415; B 4,810 5,280; C 4,895 5,530; D 4,745 5,800; E 4,460 5,680");
  await tab.press("Delete");
  await tab.expect(book, "A 4,475 5,415; B 4,810 5,280; C 4,895 5,530; E 4,460 5,680");

  // The keys are on one station and the choice on the one before, through one relettering or several.
  for (const [chosen, firsts] of [["A", ["D"]], ["B", ["C", "B"]], ["D", ["B", "E", "C"]]]) {
    let before;
    const tab = await afterRelettering(async it => {
      await it.click(station(chosen));
      await it.press("Tab");
      before = await it.read(marked);
    }, firsts);
    await tab.expect(marked, before);
  }

  // A page test can't read a stroke. This station isn't chosen, and the browser wouldn't ring it.
  await tab.show();
  await tab.read(`${station("A")}.closest(".station").focus({ focusVisible: false })`);
  await tab.expect(`getComputedStyle(document.querySelector(":focus .ring")).strokeWidth`, "3px");
} finally {
  await send("Browser.close").catch(() => {});
  await exited;
  server.close();
  await rm(profile, { recursive: true, force: true, maxRetries: 5 });
}
