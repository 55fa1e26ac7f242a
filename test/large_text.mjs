#!/usr/bin/env node
// Opens the built app in Chromium, in narrow windows and with the browser's font size turned up,
// which a scene can't set. It's skipped if there's no Chromium.
import { spawn } from "node:child_process";
import { randomUUID } from "node:crypto";
import { once } from "node:events";
import { writeFileSync } from "node:fs";
import { setTimeout as sleep } from "node:timers/promises";

// Each is a width, a height and a font size. The short ones are what zooming in leaves, and the
// wider ones fall on either side of where the links change their layout.
const windows = [
  [360, 640, 12],
  [320, 256, 16], [320, 568, 16], [352, 640, 16], [640, 360, 16], [780, 800, 16], [1216, 800, 16],
  [320, 568, 20], [390, 800, 20], [640, 360, 20],
  [320, 256, 24], [320, 568, 24], [528, 640, 24], [1280, 800, 24],
  [360, 640, 32], [480, 640, 32], [640, 360, 32], [780, 800, 32], [1280, 800, 32], [1920, 1080, 32],
];

// Nothing makes people put spaces in what they type.
const longWord = "Llanfairpwllgwyngyllgogerychwyrndrobwll";

const { PROGRAM, URL: site, SKIP_FILE, CHROME = "chromium" } = process.env;
const password = "a-password";

async function until(what, find) {
  for (let tries = 0; tries < 1500; tries++) {
    const found = await find();
    if (found) return found;
    await sleep(20);
  }
  throw new Error(`gave up waiting for ${what}`);
}

// ## The group

async function call(cookie, name, args = {}) {
  const reply = await fetch(`${site}/_calls/${name}`, {
    method: "POST",
    headers: { "content-type": "application/json", "idempotency-key": randomUUID(), origin: site, cookie },
    body: JSON.stringify(args),
  });
  const text = await reply.text();
  if (!reply.ok) throw new Error(`${name}: ${reply.status} ${text}`);
  return name === "account/sign_in" ? reply.headers.getSetCookie()[0].split(";")[0] : text && JSON.parse(text);
}

const signIn = email => call("", "account/sign_in", { email, password });

async function invite(admin, name, role, side) {
  const email = `${name.slice(0, 40).replaceAll(" ", ".").toLowerCase()}@example.com`;
  const since = log.length;
  await call(admin, "people/invite", { name, email, role });
  const [, code] = await until("an invitation", () => log.slice(since).match(/\/reset#([\w.~-]+)/));
  await call("", "reset/set_password", { code, password });
  const cookie = await signIn(email);
  const effort = { pace: { minutes: side === "guide" ? 5 : 6, seconds: 0 }, distance: 5 };
  await call(cookie, "profiles/save", { change: { was: null, now: { side, effort } } });
  const { id } = (await call(admin, "people/list")).find(person => person.email === email);
  return { name, cookie, id };
}

// Returns each person, with their main links and their screens. A screen is an address, and then
// any button to press there.
async function makeGroup() {
  const admin = await signIn("admin@example.com");
  const cal = await invite(admin, "Cal", "captain", "runner");
  const rae = await invite(admin, "Rae", "member", "runner");
  const gus = await invite(admin, "Gus", "member", "guide");
  const fay = await invite(admin, `Fay ${longWord}`, "member", "guide");
  const hal = await invite(admin, `Hal ${longWord}`, "member", "guide");
  const ron = await invite(admin, `Ron ${longWord}`, "member", "runner");
  const day = new Date(Date.now() + 3 * 86_400_000).toISOString().slice(0, 10);
  const details = { title: longWord, day, time: "09:00", place: longWord, note: longWord };
  await call(admin, "schedule/add", { zone_name: "UTC", details, weeks: 2 });
  const runs = (await call(rae.cookie, "runner_runs/coming")).map(run => run.id);
  for (const guide of [gus, fay]) {
    for (const run_id of runs) await call(guide.cookie, "ticks/set", { run_id, is_coming: true });
    for (const runner of [cal, rae]) {
      await call(runner.cookie, "guide_lists/set_listed", { guide_id: guide.id, is_listed: true });
    }
  }
  await call(rae.cookie, "pairings/confirm", { run_id: runs[0], guide_id: gus.id });
  await call(cal.cookie, "pairings/confirm", { run_id: runs[0], guide_id: fay.id });
  for (const person of [hal, ron]) await call(person.cookie, "ticks/set", { run_id: runs[0], is_coming: true });
  await call(ron.cookie, "requests/ask", { run_id: runs[0] });
  await call(cal.cookie, "introductions/introduce", { run_id: runs[0], runner_id: ron.id, guide_id: hal.id });

  const roster = `/schedule/${runs[0]}`, runnerLinks = ["Runs", "Guides", "Profile", "Sign out"];
  return [
    {
      ...cal,
      links: ["Runs", "Guides", "Schedule", "Cover", "People", "Profile", "Sign out"],
      screens: [
        "/", "/guides", "/guides On my list: Fay", "/schedule", roster, `${roster} Introduce a guide`, `${roster}/edit`,
        "/new-run", "/cover", "/people", "/people Manage Fay", "/people Invite someone", "/profile", "/account",
      ],
    },
    { ...rae, links: runnerLinks, screens: ["/", "/ I can't make it", "/guides", "/profile"] },
    { ...ron, links: runnerLinks, screens: ["/"] },
    { ...gus, links: ["Runs", "Profile", "Sign out"], screens: ["/", "/profile"] },
    { name: "A visitor", cookie: admin.replace(/=.*/, "=none"), links: [], screens: ["/", "/ Create an account", "/reset"] },
  ];
}

// ## The browser

// Returns a function that sends a DevTools command to a new tab.
async function openTab(browser) {
  const waiting = new Map();
  let unread = "", count = 0;
  browser.stdio[4].setEncoding("utf8").on("data", data => {
    const messages = (unread + data).split("\0");
    unread = messages.pop();
    for (const message of messages.map(text => JSON.parse(text))) waiting.get(message.id)?.(message);
  });

  async function send(method, params, sessionId) {
    const id = ++count;
    browser.stdio[3].write(JSON.stringify({ id, method, params, sessionId }) + "\0");
    const { result, error } = await new Promise(resolve => waiting.set(id, resolve));
    if (error || result.exceptionDetails) throw new Error(`${method}: ${JSON.stringify(error ?? result)}`);
    return result;
  }

  const { targetId } = await send("Target.createTarget", { url: "about:blank" });
  const { sessionId } = await send("Target.attachToTarget", { targetId, flatten: true });
  return (method, params) => send(method, params, sessionId);
}

async function inPage(tab, work, ...args) {
  const expression = `(${work})(...${JSON.stringify(args)})`;
  return (await tab("Runtime.evaluate", { expression, awaitPromise: true, returnByValue: true })).result.value;
}

// This runs in the page, and returns what's wrong with it.
async function faultsOfScreen(links, fontSize) {
  for (let frame = 0; frame < 2; frame++) await new Promise(requestAnimationFrame);
  const faults = [], page = document.documentElement;
  if (!matchMedia(`(width: ${innerWidth / fontSize}em)`).matches) faults.push("the font size wasn't set");
  if (page.scrollWidth > page.clientWidth) faults.push(`it scrolls sideways, to ${page.scrollWidth}`);

  const isOnTop = (element, x, y) => element.contains(document.elementFromPoint(x, y));
  const linesOf = (text, from = 0, to = text.length) => {
    const range = document.createRange();
    range.setStart(text, from);
    range.setEnd(text, to);
    return [...range.getClientRects()];
  };

  // A dialog has the rest of the page behind it.
  const dialog = document.querySelector("dialog[open]");
  if (dialog && dialog.scrollWidth > dialog.clientWidth) faults.push("its dialog scrolls sideways");
  const texts = document.createTreeWalker(dialog ?? document.body, NodeFilter.SHOW_TEXT);
  while (texts.nextNode()) {
    const text = texts.currentNode, parent = text.parentElement;
    if (!parent.checkVisibility() || parent.closest("thead, select, .sr-only, .skip")) continue;

    // Until its rows become cards, a table may scroll within itself.
    if (parent.closest("table") && getComputedStyle(parent.closest("table")).display === "table") continue;
    const edges = (parent.closest("button, .button, nav a, .card, dialog") ?? page).getBoundingClientRect();
    const [left, right] = [Math.max(edges.left, 0), Math.min(edges.right, page.clientWidth)];
    if (linesOf(text).some(it => it.left < left - 1 || it.right > right + 1)) faults.push(`"${text.data}" is cut off`);
    for (const { 0: word, index } of text.data.matchAll(/(?<!\S)\w{2,8}(?!\S)/g)) {
      if (linesOf(text, index, index + word.length).length > 1) faults.push(`"${word}" is squeezed onto two lines`);
    }
  }

  if (dialog || links.length === 0) return faults;

  scrollTo(0, 0);
  for (const name of links) {
    const link = [...document.querySelectorAll(".shell > header :is(a, button)")].find(it => it.textContent === name);
    if (innerHeight < 500) link.scrollIntoView({ block: "nearest" });
    const { left, right, top, bottom } = link.getBoundingClientRect();
    const isInView = left >= 0 && right <= page.clientWidth + 1 && top >= -1 && bottom <= innerHeight + 1;
    if (!isInView || !isOnTop(link, (left + right) / 2, (top + bottom) / 2)) faults.push(`${name} isn't wholly in view`);
  }

  // Links that stay in the window have to leave most of it for the content, and to clear its end.
  scrollTo(0, page.scrollHeight);
  const bars = [...document.querySelectorAll(".shell > header, .shell > header nav")]
    .filter(bar => ["fixed", "sticky"].includes(getComputedStyle(bar).position))
    .map(bar => bar.getBoundingClientRect());
  const end = document.querySelector("main").lastElementChild.getBoundingClientRect().bottom;
  if (bars.reduce((sum, bar) => sum + bar.height, 0) > innerHeight / 3) faults.push("the links fill the window");
  if (bars.some(bar => bar.bottom >= innerHeight - 1 && bar.top < end - 1)) faults.push("the links cover its end");
  return faults;
}

// This runs in the page too.
function press(label) {
  const control = [...document.querySelectorAll("a, button, input")]
    .find(it => (it.ariaLabel ?? it.textContent).startsWith(label));
  control?.click();
  return control !== undefined;
}

async function check(tab, people) {
  const faults = [];
  for (const person of people) {
    const [, name, value] = person.cookie.match(/(.*?)=(.*)/);
    await tab("Network.setCookie", { name, value, url: site });
    for (const screen of person.screens) {
      const [, address, button] = screen.match(/(\S+) ?(.*)/);
      await tab("Page.navigate", { url: site + address });
      await until(address, () => inPage(tab, () => document.readyState === "complete" && !!document.querySelector("h1")));
      await sleep(300);
      if (button) {
        await until(button, () => inPage(tab, press, button));
        await until(screen, () => inPage(tab, () => !!document.querySelector("dialog[open], input[name=name]")));
        await sleep(300);
      }

      for (const [width, height, fontSize] of windows) {
        await tab("Emulation.setDeviceMetricsOverride", { width, height, deviceScaleFactor: 1, mobile: false });
        await tab("Page.setFontSizes", { fontSizes: { standard: fontSize } });
        for (const fault of await inPage(tab, faultsOfScreen, person.links, fontSize)) {
          faults.push(`${person.name} at ${screen}, ${width} by ${height}, font size ${fontSize}: ${fault}`);
        }
      }

      // Leaving with a question open would bring a notice on the next screen.
      await tab("Input.dispatchKeyEvent", { type: "rawKeyDown", key: "Escape", windowsVirtualKeyCode: 27 });
      await until("the dialog to close", () => inPage(tab, () => !document.querySelector("dialog[open]")));
    }
  }
  return faults;
}

// Chromium's own sandbox doesn't start for root.
const flags = ["--headless", "--remote-debugging-pipe", "--user-data-dir=browser"];
const browser = spawn(CHROME, process.getuid() === 0 ? [...flags, "--no-sandbox"] : flags, {
  stdio: ["ignore", "ignore", "ignore", "pipe", "pipe"],
});
await once(browser, "spawn").catch(() => {
  writeFileSync(SKIP_FILE, "Chromium wasn't found");
  process.exit(0);
});

const settings = { ADMIN_EMAIL: "admin@example.com", ADMIN_PASSWORD: password, SMTP: "log" };
const server = spawn(PROGRAM, { env: { ...process.env, ...settings } });
let log = "";
for (const output of [server.stdout, server.stderr]) output.on("data", data => (log += data));

try {
  await until("the server", () => fetch(`${site}/healthz`).then(reply => reply.ok, () => false));
  const faults = await check(await openTab(browser), await makeGroup());
  for (const fault of faults) console.error(fault);
  process.exitCode = faults.length === 0 ? 0 : 1;
} finally {
  browser.kill();
  server.kill();
}
