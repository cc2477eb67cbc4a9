#!/usr/bin/env node
// At 2,000 combinations, the results follow a change to the sample in about a tenth of a second.
import assert from "node:assert/strict";
import { filled, name, option, sampleHeights, times, tour } from "./support/catalogs.mjs";

// An option whose values set a property to one number after another.
const steps = (property, count, first = 0) =>
  option(property, count) +
  times(count, (at) => `style ${property}=v${at} ${property}:${first + at}\n`);

const uses = (at) => `uses 1 height=v${at % 45} tracking=v${at % 11} padding=v${at % 4}\n`;
const sized = (at) => `style height:${20 + (at % 45)} padding:${Math.floor(at / 45)}\n`;

// `heights` are those of the first result, which has the sample's if the catalog offers it. `lead`
// names that result once the last family is the one that she works in.
const catalogs = {
  "two components, in every byte that's allowed": {
    text: filled(
      "family Kit\ncomponent Go\n" +
        (steps("height", 45, 20) + steps("tracking", 11) + steps("padding", 4) + times(1980, uses)),
      () => "style fill:blue\n",
      () => `component Stop\n${steps("font_size", 10, 10)}${steps("border_width", 2)}`,
    ),
    appearances: "2,000 appearances",
    heights: sampleHeights,
  },
  "2,000 components": {
    text: "family Kit\n" + times(2000, (at) => `component ${name(at)}\n${sized(at)}`),
    appearances: "2,000 appearances",
    heights: sampleHeights,
  },
  "2,000 lookalikes": {
    text: "family Plain\ncomponent Bare\n" + option("a", 20) + option("b", 10) + option("c", 10),
    appearances: "1 appearance",
    heights: sampleHeights.map(() => 32),
  },
  "2,000 lookalikes, each in its own family": {
    text: times(2000, (at) => `family f${at}\ncomponent c${at}\n`),
    appearances: "1 appearance",
    heights: sampleHeights.map(() => 32),
    lead: "c1999",
  },
};

for (const [title, { text, appearances, heights, lead }] of Object.entries(catalogs)) {
  const found = await tour(text);
  console.log(`${title}: ${JSON.stringify(found.took)}`);
  assert.match(found.findings, /2,000 combinations\.$/);
  assert.ok(found.tally.includes(`fold into ${appearances}.`), found.tally);
  assert.deepEqual(found.heights, heights);
  if (lead) assert.equal(found.lead, lead);

  // Other scripts share the machine, so the quickest change is the one that shows the page's time.
  assert.ok(Math.min(...found.took.change) <= 100, `${title} took ${found.took.change} ms`);
}
