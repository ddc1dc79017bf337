#!/usr/bin/env node
// Presses the built site's Print button in Chromium, and reads the PDFs that it saves. A page test
// can't, since it only pretends to print.
import assert from "node:assert/strict";
import { spawn, spawnSync } from "node:child_process";
import fs from "node:fs";
import http from "node:http";
import os from "node:os";
import path from "node:path";
import zlib from "node:zlib";

const { SITE, SKIP_FILE, CHROME_PATH } = process.env;
const program = [CHROME_PATH, "chromium", "chromium-browser", "google-chrome"].find(
  name => name && !name.includes("headless") && spawnSync(name, ["--version"]).status === 0,
);
if (!program) {
  fs.writeFileSync(SKIP_FILE, "Printing needs a full Chromium.");
  process.exit(0);
}

const types = { ".html": "text/html", ".js": "text/javascript", ".css": "text/css" };
const server = http.createServer((request, response) => {
  const file = path.join(SITE, request.url === "/" ? "index.html" : request.url);
  if (!fs.existsSync(file)) return response.writeHead(404).end();
  response.writeHead(200, { "content-type": types[path.extname(file)] ?? "text/plain" });
  response.end(fs.readFileSync(file));
});
await new Promise(resolve => server.listen(0, "127.0.0.1", resolve));

// With these settings, a print goes straight to a PDF in `tray`.
const profile = fs.mkdtempSync(path.join(os.tmpdir(), "print-"));
const tray = path.join(profile, "tray");
for (const folder of [tray, path.join(profile, "Default")]) fs.mkdirSync(folder);
const printer = { id: "Save as PDF", origin: "local", account: "" };
const appState = { version: 2, recentDestinations: [printer], selectedDestinationId: printer.id };
fs.writeFileSync(path.join(profile, "Default", "Preferences"), JSON.stringify({
  printing: { print_preview_sticky_settings: { appState: JSON.stringify(appState) } },
  savefile: { default_directory: tray },
}));

const browser = spawn(program, [
  "--ozone-platform=headless", "--kiosk-printing", "--no-sandbox", "--no-first-run",
  "--disable-background-networking", "--remote-debugging-pipe", "--window-size=1440,900",
  `--user-data-dir=${profile}`, `http://127.0.0.1:${server.address().port}/`,
], { stdio: ["ignore", "ignore", "ignore", "pipe", "pipe"] });
const closed = new Promise(resolve => browser.on("exit", resolve));
setTimeout(() => { browser.kill(); assert.fail("the browser stopped answering"); }, 180_000).unref();

const waiting = new Map();
let received = "", lastId = 0, sessionId;
browser.stdio[4].on("data", chunk => {
  const messages = (received + chunk).split("\0");
  received = messages.pop();
  for (const message of messages.map(text => JSON.parse(text))) waiting.get(message.id)?.(message);
});

async function send(method, params = {}) {
  browser.stdio[3].write(JSON.stringify({ id: ++lastId, sessionId, method, params }) + "\0");
  return (await new Promise(resolve => waiting.set(lastId, resolve))).result;
}

async function run(expression) {
  return (await send("Runtime.evaluate", { expression, returnByValue: true }))?.result.value;
}

async function until(what, find) {
  for (let tries = 0; tries < 300; tries++) {
    const found = await find();
    if (found) return found;
    await new Promise(resolve => setTimeout(resolve, 100));
  }
  assert.fail(`gave up waiting for ${what}`);
}

async function click(label) {
  const { x, y } = await until(label, () => run(`{
    const found = [...document.querySelectorAll("button, input")]
      .find(it => (it.ariaLabel ?? it.textContent) === ${JSON.stringify(label)});
    found.scrollIntoView({ block: "center", behavior: "instant" });
    found.getBoundingClientRect().toJSON();
  }`));
  for (const type of ["mousePressed", "mouseReleased"]) {
    await send("Input.dispatchMouseEvent", { type, x: x + 8, y: y + 8, button: "left", clickCount: 1 });
  }
}

async function type(label, text) {
  // A page that has only just loaded may miss a click.
  await until("the focus", async () => {
    await click(label);
    return await run("document.activeElement.ariaLabel") === label;
  });
  await run("document.activeElement.select()");
  await send("Input.insertText", { text });
}

// The text of one of Chromium's PDFs, without its spaces.
function textOf(pdf) {
  const objects = new Map([...pdf.matchAll(/(\d+) 0 obj\n([^]*?)\nendobj/g)].map(it => [it[1], it[2]]));
  const streamOf = id => zlib
    .inflateSync(Buffer.from(objects.get(id).match(/stream\n([^]*)\nendstream/)[1], "latin1"))
    .toString("latin1");
  const lettersOf = font => {
    const table = streamOf(objects.get(font).match(/ToUnicode (\d+)/)[1]), letters = new Map();
    for (const line of table.split("\n").filter(it => /^(<\w+> ?){2,3}$/.test(it))) {
      const codes = line.match(/\w+/g).map(it => parseInt(it.slice(0, 4), 16));
      for (let code = codes[0]; code <= codes.at(-2); code++) {
        letters.set(code, String.fromCharCode(codes.at(-1) + code - codes[0]));
      }
    }
    return letters;
  };
  let text = "", letters;
  for (const page of [...objects.values()].filter(it => /\/Type \/Page\b/.test(it))) {
    const content = streamOf(page.match(/Contents (\d+)/)[1]);
    for (const [, font, glyphs] of content.matchAll(/\/F(\d+) [\d.]+ Tf|<(\w+)> Tj/g)) {
      if (font) letters = lettersOf(font);
      else text += glyphs.match(/.{4}|.{2}/g).map(it => letters.get(parseInt(it, 16))).join("");
    }
  }
  return text.replace(/\s/g, "");
}

async function nextPaper() {
  const read = name => fs.readFileSync(path.join(tray, name), "latin1");
  const name = await until("a PDF", () => fs.readdirSync(tray).find(it => read(it).includes("%%EOF")));
  const text = textOf(read(name));
  fs.rmSync(path.join(tray, name));
  return text;
}

const screen = () => run("document.querySelector('main').innerText");

function expectLoads(paper, count) {
  const loads = [...paper.matchAll(/Countryloaf,load(\d+)/g)].map(it => Number(it[1]));
  assert.deepEqual(loads, Array.from({ length: count }, (_, at) => at + 1));
  assert.ok(!/Showmore|Whatif|\+10/i.test(paper), "a button is on the paper");
  assert.ok(paper.includes("Fromthestores"), "the sheet's last part isn't on the paper");
}

// Presses Print in a browser that tells the page of just those events, and prints nothing.
async function pressWithoutPaper(events) {
  await run(`{
    const real = window.print;
    window.isAsked = false;
    window.print = () => {
      for (const name of ${JSON.stringify(events)}) dispatchEvent(new Event(name));
      window.print = real;
      window.isAsked = true;
    };
  }`);
  await click("Print");
  await until("the page to print", () => run("isAsked"));
}

const ways = {
  async button() {
    await click("Print");
    expectLoads(await nextPaper(), 14);
  },
  async menu() {
    const { data } = await send("Page.printToPDF");
    expectLoads(textOf(atob(data)), 14);
  },
  canceled: () => pressWithoutPaper(["beforeprint", "afterprint"]),
  unfinished: () => pressWithoutPaper(["beforeprint"]),
  refused: () => pressWithoutPaper([]),
};

try {
  const { targetId } = await until("the tab", async () =>
    (await send("Target.getTargets")).targetInfos.find(it => it.type === "page"));
  ({ sessionId } = await send("Target.attachToTarget", { targetId, flatten: true }));
  await type("Country loaf: Loaves ordered", "400");
  await click("Baguette: Loaves ordered");
  const before = await until("14 loads", async () => (await screen()).includes("14 loads") && screen());
  assert.equal(before.match(/\+10\b/g).length, 5);

  // Three presses, and then each way of printing after each other way.
  const names = Object.keys(ways);
  const pairs = names.flatMap((first, at) => names.slice(at).flatMap(second => [first, second]));
  for (const name of ["button", ...pairs, "button"]) {
    await ways[name]();
    assert.equal(await screen(), before, `the screen changed after "${name}"`);
  }

  // The press takes an entry that's still in its box, and the paper has to follow.
  await type("Country loaf: Loaves ordered", "500");
  await click("Print");
  expectLoads(await nextPaper(), 18);
} finally {
  browser.kill();
  await closed;
  server.close();
  fs.rmSync(profile, { recursive: true, force: true, maxRetries: 10 });
}
