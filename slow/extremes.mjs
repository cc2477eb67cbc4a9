#!/usr/bin/env node
// No text crashes the page. Each of these spends its 200,000 bytes on whatever is hardest for some
// part of it. They take over a minute in all, so the gate leaves them out.
//
//     stet build && SITE=site/tmp/site node slow/extremes.mjs
import assert from "node:assert/strict";
import { filled, name, option, times, tour } from "../test/support/catalogs.mjs";

const base = "family Kit\ncomponent B base\n";
const grid = option("_a", 20) + option("_b", 10) + option("_c", 10);
const child = (lines) => () => `\ncomponent _ extends B\n${lines}`;
const children = (lines = "") => times(2000, (at) => `\ncomponent _${name(at)} extends B${lines}`);
const settled = (at) => `option ${name(at)} x\n`;
const long = "L".repeat(70_000);

const generation = (at, status) => `component ${name(at + 1)} extends ${name(at)} ${status}\n`;
const bases = (end) =>
  filled("family Kit\ncomponent 0 base\n", (at) => generation(at, "base"), end);

// Each shared value leads to the one before, and six properties start from the last few.
const zeros = ["padding", "radius", "border_width", "tracking", "ring_width", "grayscale"];
const style = (count) => zeros.map((it, at) => ` ${it}:$${name(count - at)}`).join("");
const chain = (first, end) =>
  filled(
    `${base}shared`,
    (at) => ` ${name(at + 1)}:$${name(at)}`,
    (count) => ` 0:${first(count)}\nstyle${style(count)}${end}`,
  );

const accepted = {
  "a long line of bases": bases((count) => `component _ extends ${name(count)}`),
  "a long line of bases with many children":
    bases((count) => `component B extends ${name(count)} base${children()}`),
  "a long line of components":
    "family Kit\ncomponent 0\n" + times(1999, (at) => `${generation(at, "")}style radius:1\n`),
  "a long chain of shared values": chain(() => 0, child(grid)()),
  "a long chain that many children add to": chain(() => 0, children("\nshared _:1")),
  "many styles": filled(base + grid, (at) => `style _c=v${at % 10} ink:red\n`, child("")),
  "many styles with many children": filled(base, () => "style ink:red\n", () => children()),
  "many bans": filled(base + grid, () => "ban _a=v0 _c=v0 because No\n", child("")),
  "many options": filled(base, settled, child(grid)),
  "many options with many children": filled(base, settled, () => children()),
  "many options and styles":
    filled(base + grid, (at) => `${settled(at)}style ${name(at)}=x ink:red\n`, child("")),
  "many values": filled(base, settled, child(option("_", 2000))),
  "many families": filled("", (at) => `family ${name(at)}\n`, () => `component _\n${grid}`),
  "many blank lines": filled("family Kit\ncomponent B", () => "\n"),
  "a long name": filled("family Kit\ncomponent ", () => "B", () => `\n${grid}`),
  "a long name for a family": filled("family ", () => "K", () => `\ncomponent B\n${grid}`),
  "a long name for a parent":
    `family Kit\ncomponent ${long} base\ncomponent B extends ${long} base${children()}`,
  "a long value": filled(`${base}option long short `, () => "v", child(option("_", 1000))),
};

// Each has a part of its first mistake.
const refused = {
  "a long circle": [chain((count) => `$${name(count)}`, children()), "is circular"],
  "too many options": [filled(base, (at) => option(name(at), 2), child("")), "over 2,000"],
  "too many components": [filled("family Kit\n", (at) => `component ${name(at)}\n`), "over 2,000"],
  "many mistakes": [filled("", () => "x\n"), "can't be read"],
  "many mistakes that name a long component": [
    filled(`family Kit\ncomponent ${long}\nstyle`, (at) => ` ${name(at)}=x`, () => " ink:red"),
    "doesn't have",
  ],
  "far too much text": ["style ink:red\n".repeat(100_000), "over 200,000 bytes"],
};

async function timed(title, text) {
  const found = await tour(text);
  const slowest = Object.entries(found.took).map(([step, each]) => `${step} ${Math.max(...each)}`);
  console.log(`${title}: ${slowest.join(", ")} ms; ${found.megabytes} MB`);
  return found;
}

for (const [title, text] of Object.entries(accepted)) {
  const { findings, origins } = await timed(title, text);
  assert.equal(origins, 19, findings);
}

for (const [title, [text, mistake]] of Object.entries(refused)) {
  const { findings } = await timed(title, text);
  assert.ok(findings.includes(mistake), findings);
}
