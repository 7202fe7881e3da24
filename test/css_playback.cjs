#!/usr/bin/env node
// Plays the exported CSS in Chromium, and compares it with the editor on every frame.
const { execFileSync, spawn } = require("node:child_process");
const { once } = require("node:events");
const { existsSync, mkdtempSync, rmSync } = require("node:fs");
const { tmpdir } = require("node:os");
const { delimiter, join } = require("node:path");

const properties = ["X", "Y", "scale", "opacity"];

// In pixels or percentage points.
const tolerance = 0.25;

// Times are rounded to whole milliseconds, so a frame's value may come half of one early or late.
const slack = 0.5;

// This runs in the browser. It gives a square the class, and returns the range that each property
// passes through within `slack` of each time. X and Y are read from a dot on the editor's origin, so
// they're only right if the CSS scales about that same point.
function play(css, className, origin, times, slack) {
  const sheet = Object.assign(document.createElement("style"), { textContent: css });
  const square = Object.assign(document.createElement("div"), { className });
  const dot = square.appendChild(document.createElement("div"));
  const [x, y] = origin.map((share) => 100 * share);
  square.style.cssText = `position: fixed; left: ${-x}px; top: ${-y}px; width: 100px; height: 100px`;
  dot.style.cssText = `position: absolute; left: ${x}px; top: ${y}px`;
  document.body.replaceChildren(sheet, square);
  const animations = square.getAnimations();
  for (const animation of animations) animation.pause();

  function readAt(time) {
    for (const animation of animations) animation.currentTime = time;
    const box = dot.getBoundingClientRect();
    const { scale, opacity } = getComputedStyle(square);
    return [box.x, box.y, scale === "none" ? 100 : 100 * scale, 100 * opacity];
  }

  // A value can turn sharply at a keyframe, or halfway to the next if its curve is vertical there,
  // so evenly spaced readings would miss its peak.
  const turns = animations.flatMap(({ effect }) => {
    const { delay, duration } = effect.getTiming();
    const keys = effect.getKeyframes().map((key) => delay + duration * key.computedOffset);
    return [...keys, ...keys.slice(1).map((key, i) => (keys[i] + key) / 2)];
  });

  return times.map((time) => {
    const spaced = Array.from({ length: 11 }, (_, i) => time + (slack * (i - 5)) / 5);
    const near = turns.filter((turn) => Math.abs(turn - time) <= slack);
    const readings = [...spaced, ...near].map(readAt);
    return readings[0].map((_, property) => {
      const values = readings.map((reading) => reading[property]);
      return { low: Math.min(...values), high: Math.max(...values) };
    });
  });
}

function findChromium() {
  const folders = process.env.PATH.split(delimiter);
  const installed = ["chromium", "chromium-browser", "google-chrome"]
    .flatMap((name) => folders.map((folder) => join(folder, name)))
    .find(existsSync);
  const found = process.env.CHROME_PATH || process.env.CHROME || installed;
  if (!found) throw new Error("Chromium isn't on PATH, and CHROME_PATH isn't set.");
  return found;
}

// Returns a function that makes one DevTools call at a time, over the browser's pipes.
function connect(browser) {
  let unread = "", lastId = 0, answer;
  browser.stdio[4].setEncoding("utf8").on("data", (text) => {
    const messages = (unread + text).split("\0");
    unread = messages.pop();
    const reply = messages.map((it) => JSON.parse(it)).find((it) => it.id === lastId);
    if (reply) answer(reply);
  });
  browser.on("exit", () => answer({ error: { message: "Chromium stopped." } }));

  return async (method, params, sessionId) => {
    browser.stdio[3].write(JSON.stringify({ id: ++lastId, method, params, sessionId }) + "\0");
    const { result, error } = await new Promise((resolve) => (answer = resolve));
    if (error) throw new Error(error.message);
    return result;
  };
}

// Describes the first frame of each property on which what was played isn't what's shown.
function differences(shown, played, layout) {
  return properties.flatMap((property, column) => {
    const ranges = played.map((reading) => reading[column]);

    // The developer supplies where an element starts or ends, and any value that never changes.
    const laidOut = shown.at(layout === "start" ? 0 : -1)[column];
    const isUnset = ranges.every(({ low, high }) => low === 100 && high === 100);
    const base = property === "X" || property === "Y" ? laidOut : isUnset ? laidOut - 100 : 0;
    const wanted = shown.map((values) => values[column] - base);
    const frame = wanted.findIndex(
      (value, at) => !(ranges[at].low - tolerance <= value && value <= ranges[at].high + tolerance),
    );
    if (frame < 0) return [];
    const { low, high } = ranges[frame];
    return [`${property} on frame ${frame} is ${low} to ${high}, and should be ${wanted[frame]}`];
  });
}

async function check(cases, call) {
  const { targetId } = await call("Target.createTarget", { url: "about:blank" });
  const { sessionId } = await call("Target.attachToTarget", { targetId, flatten: true });
  for (const { name, layout, css, elements } of cases) {
    if (elements.length === 0) throw new Error(`Nothing moves in ${name}.`);
    for (const { class_name: className, origin, shown } of elements) {
      const times = shown.map((_, frame) => (frame * 1000) / 60);
      const expression = `(${play})(...${JSON.stringify([css, className, origin, times, slack])})`;
      const ran = await call("Runtime.evaluate", { expression, returnByValue: true }, sessionId);
      if (ran.exceptionDetails) throw new Error(ran.result.description);
      for (const difference of differences(shown, ran.result.value, layout)) {
        console.error(`${name} from its ${layout}, .${className}: ${difference}.`);
        process.exitCode = 1;
      }
    }
  }

  console.log(`Played ${cases.length} stylesheets.`);
}

async function main() {
  const printed = execFileSync("stet", ["run", "fixtures/css_cases.stet"], { maxBuffer: 1 << 28 });
  const cases = String(printed).trim().split("\n").map((line) => JSON.parse(line));

  const profile = mkdtempSync(join(tmpdir(), "css-playback-"));
  const flags = ["--headless", "--remote-debugging-pipe", `--user-data-dir=${profile}`];

  // Chromium has no sandbox for root. It only ever loads a blank page here.
  if (process.getuid?.() === 0) flags.push("--no-sandbox");
  const stdio = ["ignore", "ignore", "ignore", "pipe", "pipe"];
  const browser = spawn(findChromium(), flags, { stdio });
  const closed = once(browser, "close");

  try {
    await check(cases, connect(browser));
  } finally {
    browser.kill();
    await closed;
    rmSync(profile, { recursive: true, force: true, maxRetries: 10 });
  }
}

main();
