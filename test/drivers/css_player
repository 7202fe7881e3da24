#!/usr/bin/env node
// Answers the port CssPlayer in site/src/rules/css_playback.tests, by playing style sheets in
// Chromium. `stet test --scripts` starts it, and sends it a line of JSON for each call.
const { spawn } = require("node:child_process");
const { existsSync } = require("node:fs");
const { delimiter, join } = require("node:path");
const { createInterface } = require("node:readline");

// This runs in the browser. It gives a square the class, and reads it around each time.
function play(css, className, times, slack) {
  const sheet = Object.assign(document.createElement("style"), { textContent: css });
  const square = Object.assign(document.createElement("div"), { className });
  square.style.cssText = "position: fixed; left: -50px; top: -50px; width: 100px; height: 100px";
  document.body.replaceChildren(sheet, square);
  const animations = square.getAnimations();
  for (const animation of animations) animation.pause();

  function readAt(time) {
    for (const animation of animations) animation.currentTime = time;
    const box = square.getBoundingClientRect();
    const { scale, opacity } = getComputedStyle(square);
    return [
      box.x + box.width / 2,
      box.y + box.height / 2,
      scale === "none" ? 100 : 100 * scale,
      100 * opacity,
    ];
  }

  // A value can turn sharply at a keyframe, so evenly spaced readings would miss its peak.
  const turns = animations.flatMap(({ effect }) => {
    const { delay, duration } = effect.getTiming();
    return effect.getKeyframes().map((key) => delay + duration * key.computedOffset);
  });

  return times.map((time) => {
    const spaced = Array.from({ length: 11 }, (_, i) => time + (slack * (i - 5)) / 5);
    const near = turns.filter((turn) => Math.abs(turn - time) <= slack);
    const readings = [...spaced, ...near].map(readAt);
    return readings[0].map((_, property) => {
      const values = readings.map((reading) => reading[property]);
      return { low: Math.min(...values), high: Math.max(...values) };
    });
  });
}

function findChromium() {
  const folders = process.env.PATH.split(delimiter);
  const installed = ["chromium", "chromium-browser", "google-chrome"]
    .flatMap((name) => folders.map((folder) => join(folder, name)))
    .find(existsSync);
  const found = process.env.CHROME_PATH || process.env.CHROME || installed;
  if (!found) throw new Error("Chromium isn't on PATH, and CHROME_PATH isn't set.");
  return found;
}

// Returns a function that makes one DevTools call at a time, over the browser's pipes.
function connect(browser) {
  let unread = "", lastId = 0, answer;
  browser.stdio[4].setEncoding("utf8").on("data", (text) => {
    const messages = (unread + text).split("\0");
    unread = messages.pop();
    const reply = messages.map((it) => JSON.parse(it)).find((it) => it.id === lastId);
    if (reply) answer(reply);
  });
  browser.on("exit", () => answer({ error: { message: "Chromium stopped." } }));

  return async (method, params, sessionId) => {
    browser.stdio[3].write(JSON.stringify({ id: ++lastId, method, params, sessionId }) + "\0");
    const { result, error } = await new Promise((resolve) => (answer = resolve));
    if (error) throw new Error(error.message);
    return result;
  };
}

async function serve(call) {
  const { targetId } = await call("Target.createTarget", { url: "about:blank" });
  const { sessionId } = await call("Target.attachToTarget", { targetId, flatten: true });
  for await (const line of createInterface({ input: process.stdin })) {
    const { args } = JSON.parse(line);
    const expression = args ? `(${play})(...${JSON.stringify(args)})` : "null";
    const ran = await call("Runtime.evaluate", { expression, returnByValue: true }, sessionId);
    const reply = ran.exceptionDetails ? { stop: ran.result.description } : { ok: ran.result.value };
    console.log(JSON.stringify(reply));
  }
}

// This program is killed when the tests end, so the profile is left in the project's tmp/.
const profile = join(process.cwd(), "tmp", "css_player", String(process.pid));
const flags = ["--headless", "--remote-debugging-pipe", `--user-data-dir=${profile}`];

// Chromium has no sandbox for root. It only ever loads a blank page here.
if (process.getuid?.() === 0) flags.push("--no-sandbox");

// It quits when its pipe closes.
const stdio = ["ignore", "ignore", "ignore", "pipe", "pipe"];
const browser = spawn(findChromium(), flags, { stdio });
serve(connect(browser)).finally(() => browser.stdio[3].end());
