#!/usr/bin/env node
// Opens the built app in Chromium, in narrow windows and with the browser's font size turned up,
// which a scene can't set. It's skipped if there's no Chromium.
import { spawn } from "node:child_process";
import { randomUUID } from "node:crypto";
import { once } from "node:events";
import { writeFileSync } from "node:fs";
import { setTimeout as sleep } from "node:timers/promises";

// Each is a width, a height and a font size.
const windows = [[320, 568, 16], [320, 568, 24], [360, 640, 32]];

const { PROGRAM, URL: site, SKIP_FILE, CHROME = "chromium" } = process.env;
const password = "a-password";

async function until(what, find) {
  for (let tries = 0; tries < 1500; tries++) {
    const found = await find();
    if (found) return found;
    await sleep(20);
  }
  throw new Error(`gave up waiting for ${what}`);
}

// ## The group

async function call(cookie, name, args = {}) {
  const reply = await fetch(`${site}/_calls/${name}`, {
    method: "POST",
    headers: { "content-type": "application/json", "idempotency-key": randomUUID(), origin: site, cookie },
    body: JSON.stringify(args),
  });
  const text = await reply.text();
  if (!reply.ok) throw new Error(`${name}: ${reply.status} ${text}`);
  return name === "account/sign_in" ? reply.headers.getSetCookie()[0].split(";")[0] : text && JSON.parse(text);
}

const signIn = email => call("", "account/sign_in", { email, password });

async function invite(admin, name, role, side) {
  const email = `${name.slice(0, 40).replaceAll(" ", ".").toLowerCase()}@example.com`;
  const since = log.length;
  await call(admin, "people/invite", { name, email, role });
  const [, code] = await until("an invitation", () => log.slice(since).match(/\/reset#([\w.~-]+)/));
  await call("", "reset/set_password", { code, password });
  const cookie = await signIn(email);
  const effort = { pace: { minutes: side === "guide" ? 5 : 6, seconds: 0 }, distance: 5 };
  await call(cookie, "profiles/save", { change: { was: null, now: { side, effort } } });
  const { id } = (await call(admin, "people/list")).find(person => person.email === email);
  return { name, cookie, id };
}

// Returns each person, with their main links and the addresses of their screens.
async function makeGroup() {
  const admin = await signIn("admin@example.com");
  const cal = await invite(admin, "Cal", "captain", "runner");
  const rae = await invite(admin, "Rae", "member", "runner");
  const gus = await invite(admin, "Gus", "member", "guide");
  const fay = await invite(admin, "Fay", "member", "guide");
  const day = new Date(Date.now() + 3 * 86_400_000).toISOString().slice(0, 10);
  const details = { title: "Park loop", day, time: "09:00", place: "the north gate", note: "" };
  await call(admin, "schedule/add", { zone_name: "UTC", details, weeks: 2 });
  const runs = (await call(rae.cookie, "runner_runs/coming")).map(run => run.id);
  for (const guide of [gus, fay]) {
    for (const run_id of runs) await call(guide.cookie, "ticks/set", { run_id, is_coming: true });
    for (const runner of [cal, rae]) {
      await call(runner.cookie, "guide_lists/set_listed", { guide_id: guide.id, is_listed: true });
    }
  }
  await call(rae.cookie, "pairings/confirm", { run_id: runs[0], guide_id: gus.id });

  return [
    {
      ...cal,
      links: ["Runs", "Guides", "Schedule", "Cover", "People", "Profile", "Sign out"],
      screens: ["/", "/guides", "/schedule", "/cover", "/people", "/profile"],
    },
    { ...rae, links: ["Runs", "Guides", "Profile", "Sign out"], screens: ["/", "/guides", "/profile"] },
    { ...gus, links: ["Runs", "Profile", "Sign out"], screens: ["/", "/profile"] },
  ];
}

// ## The browser

// Returns a function that sends a DevTools command to a new tab.
async function openTab(browser) {
  const waiting = new Map();
  let unread = "", count = 0;
  browser.stdio[4].setEncoding("utf8").on("data", data => {
    const messages = (unread + data).split("\0");
    unread = messages.pop();
    for (const message of messages.map(text => JSON.parse(text))) waiting.get(message.id)?.(message);
  });

  async function send(method, params, sessionId) {
    const id = ++count;
    browser.stdio[3].write(JSON.stringify({ id, method, params, sessionId }) + "\0");
    const { result, error } = await new Promise(resolve => waiting.set(id, resolve));
    if (error || result.exceptionDetails) throw new Error(`${method}: ${JSON.stringify(error ?? result)}`);
    return result;
  }

  const { targetId } = await send("Target.createTarget", { url: "about:blank" });
  const { sessionId } = await send("Target.attachToTarget", { targetId, flatten: true });
  return (method, params) => send(method, params, sessionId);
}

async function inPage(tab, work, ...args) {
  const expression = `(${work})(...${JSON.stringify(args)})`;
  return (await tab("Runtime.evaluate", { expression, awaitPromise: true, returnByValue: true })).result.value;
}

// This runs in the page, and returns what's wrong with it.
async function faultsOfScreen(links, fontSize) {
  for (let frame = 0; frame < 2; frame++) await new Promise(requestAnimationFrame);
  const faults = [], page = document.documentElement;
  if (!matchMedia(`(width: ${innerWidth / fontSize}em)`).matches) faults.push("the font size wasn't set");
  if (page.scrollWidth > page.clientWidth) faults.push(`it scrolls sideways, to ${page.scrollWidth}`);

  const isOnTop = (element, x, y) => element.contains(document.elementFromPoint(x, y));
  const wordsOf = node => {
    const range = document.createRange();
    range.selectNodeContents(node);
    return [...range.getClientRects()];
  };

  scrollTo(0, 0);
  for (const name of links) {
    const link = [...document.querySelectorAll(".shell > header :is(a, button)")].find(it => it.textContent === name);
    const box = link.getBoundingClientRect();
    const isInView = box.left >= 0 && box.right <= page.clientWidth + 0.5 && box.top >= 0 && box.bottom <= innerHeight + 0.5;
    const isWhole = wordsOf(link).every(it => it.left >= box.left - 0.5 && it.right <= box.right + 0.5);
    if (!isInView || !isWhole || !isOnTop(link, box.x + box.width / 2, box.y + box.height / 2)) {
      faults.push(`${name} isn't wholly in view`);
    }
  }

  scrollTo(0, page.scrollHeight);
  const bar = document.querySelector("nav[aria-label=Main]").getBoundingClientRect();
  const end = document.querySelector("main").lastElementChild.getBoundingClientRect().bottom;
  if (bar.top < end - 0.5 && end < bar.bottom) faults.push("the links cover its last line");
  return faults;
}

async function check(tab, people) {
  const faults = [];
  for (const person of people) {
    const [, name, value] = person.cookie.match(/(.*?)=(.*)/);
    await tab("Network.setCookie", { name, value, url: site });
    for (const address of person.screens) {
      await tab("Page.navigate", { url: site + address });
      await until(address, () => inPage(tab, () => document.querySelector("h1") !== null));
      await sleep(300);
      for (const [width, height, fontSize] of windows) {
        await tab("Emulation.setDeviceMetricsOverride", { width, height, deviceScaleFactor: 1, mobile: false });
        await tab("Page.setFontSizes", { fontSizes: { standard: fontSize } });
        for (const fault of await inPage(tab, faultsOfScreen, person.links, fontSize)) {
          faults.push(`${person.name} at ${address}, ${width} by ${height}, font size ${fontSize}: ${fault}`);
        }
      }
    }
  }
  return faults;
}

// Chromium's own sandbox doesn't start for root.
const flags = ["--headless", "--remote-debugging-pipe", "--user-data-dir=browser"];
const browser = spawn(CHROME, process.getuid() === 0 ? [...flags, "--no-sandbox"] : flags, {
  stdio: ["ignore", "ignore", "ignore", "pipe", "pipe"],
});
await once(browser, "spawn").catch(() => {
  writeFileSync(SKIP_FILE, "Chromium wasn't found");
  process.exit(0);
});

const settings = { ADMIN_EMAIL: "admin@example.com", ADMIN_PASSWORD: password, SMTP: "log" };
const server = spawn(PROGRAM, { env: { ...process.env, ...settings } });
let log = "";
for (const output of [server.stdout, server.stderr]) output.on("data", data => (log += data));

try {
  await until("the server", () => fetch(`${site}/healthz`).then(reply => reply.ok, () => false));
  const faults = await check(await openTab(browser), await makeGroup());
  for (const fault of faults) console.error(fault);
  process.exitCode = faults.length === 0 ? 0 : 1;
} finally {
  browser.kill();
  server.kill();
}
