#!/usr/bin/env node
// The page says that two buttons look the same just when Chromium draws them the same. That's tried
// for every pair in the catalog, and for samples that are a small change from one of its buttons.
import assert from "node:assert/strict";
import { withTab } from "./support/chromium.mjs";
import { written } from "./support/looks.mjs";

// The properties are in a link's order.
const primary = {
  fill: "#2563eb",
  ink: "white",
  height: 40,
  padding: 16,
  radius: 6,
  borderWidth: 0,
  borderColor: "transparent",
  shadow: "flat",
  typeface: "sans",
  fontSize: 14,
  weight: 600,
  tracking: 0,
  letterCase: "as_written",
  otherStates: "black~black~1~0~50~0",
};

// Each of these is in the catalog, and has its own kind of edge.
const originals = {
  filled: primary,
  pill: { ...primary, radius: 999 },
  bordered: { ...primary, fill: "#ffffff", ink: "#111827", borderWidth: 1, borderColor: "#d1d5db" },
  ghost: { ...primary, fill: "#00000000", ink: "#2563eb" },
  outlined: {
    ...primary,
    ...{ fill: "#00000000", ink: "#7c3aed", borderWidth: 2, borderColor: "#7c3aed" },
    ...{ height: 48, padding: 28, radius: 999, fontSize: 16, weight: 700 },
  },
  shadowed: {
    ...primary,
    ...{ fill: "#337ab7", borderWidth: 1, borderColor: "#337ab7", shadow: "soft" },
    ...{ height: 34, padding: 12, radius: 4, weight: 400 },
  },
};

// Some of these show and some don't, depending on the button. Only the pixels say which.
function changesTo(look) {
  const tint = (alpha) => look.fill.slice(0, 7) + alpha;
  const thicker = { borderWidth: look.borderWidth + 2, padding: look.padding - 2 };
  return [
    {},
    ...["#ff000000", "#ffffff", "#2563ec", tint("80")].map((fill) => ({ fill })),
    { ink: "#fffffe" },
    { height: look.height + 1 },
    { padding: look.padding + 1 },
    ...[0, 7, look.height / 2 - 1, look.height / 2, 500].map((radius) => ({ radius })),
    { borderWidth: look.borderWidth + 1 },
    { borderWidth: 0, padding: look.padding + look.borderWidth },
    { borderColor: "red" },
    thicker,
    ...["#ff000000", "#ff000080", tint("ff"), tint("80")].map((borderColor) => ({
      ...thicker,
      borderColor,
    })),
    ...["flat", "soft", "raised", "hard"].map((shadow) => ({ shadow })),
    { typeface: "mono" },
    { fontSize: look.fontSize + 1 },
    { weight: look.weight < 600 ? 700 : 400 },
    { tracking: 2 },
    { letterCase: "uppercase" },
    { otherStates: "red~lime~6~6~10~100" },
  ];
}

// Each variant's drawing, and the titles of those that its details say look the same.
async function readCatalog() {
  const found = [];
  for (const title of await catalogTitles()) {
    await inspect(title);
    const alike = all(".lookalikes .variant-name").map((it) => it.textContent.trim());
    found.push({ title, drawing: drawingAt(".figures figure:nth-of-type(2) .specimen"), alike });
  }
  return found;
}

// The sample's drawing, and the title on the card that says it looks the same, if one does.
function readSample() {
  const drawing = drawingAt(".stage .specimen");
  const card = all(".result").find((it) => it.textContent.includes("Looks the same"));
  return { drawing, lead: card?.querySelector(".variant-name").textContent.trim() };
}

function setOut(drawings) {
  const add = openBench({ columns: 12, width: 192, height: 104 });
  for (const drawing of drawings) add("span").style.cssText = drawing;
}

// For each button on the bench, which of the first `count` are drawn the same.
//
// Every pixel has to be equal, except on the curve of a corner. Chromium smooths the outer curve
// once for a fill and again for a border, even one of the same color. And where it smooths a
// border's inner curve into that same color, it rounds by 1 in 255.
async function findDrawnAlike(png, count) {
  const cells = await cellsOf(png);
  const pixels = cells.map((cell) => new Uint32Array(cell.data.buffer));
  const specimens = all("#bench .specimen");

  // Tells whether a pixel is on a corner's curve, `inset` from the button's outside.
  function curveOf(element, inset) {
    const [box, cell] = [element, element.parentElement].map((it) => it.getBoundingClientRect());
    const scaled = (length) => Math.round(length) * devicePixelRatio;
    const [left, right] = [box.left, box.right].map((x) => scaled(x - cell.x));
    const [top, bottom] = [box.top, box.bottom].map((y) => scaled(y - cell.y));
    const asked = scaled(parseFloat(element.style.borderRadius));
    const radius = Math.min(asked, (right - left) / 2, (bottom - top) / 2);
    return (at) => {
      const [x, y] = [(at % cells[0].width) + 0.5, Math.floor(at / cells[0].width) + 0.5];
      const across = Math.max(left + radius - x, x - (right - radius));
      const down = Math.max(top + radius - y, y - (bottom - radius));
      const fromCurve = Math.hypot(across, down) - (radius - scaled(inset));
      return across > 0 && down > 0 && Math.abs(fromCurve) < 1;
    };
  }

  const outer = specimens.map((it) => curveOf(it, 0));
  const inner = specimens.map((it) => curveOf(it, parseFloat(it.style.borderWidth)));

  function isSmoothing(first, second, at) {
    if (outer[first](at) && outer[second](at)) return true;
    const gap = (byte) => Math.abs(cells[first].data[byte] - cells[second].data[byte]);
    const isRounding = [0, 1, 2].every((channel) => gap(4 * at + channel) <= 1);
    return isRounding && (inner[first](at) || inner[second](at));
  }

  function areAlike(first, second) {
    const [a, b] = [pixels[first], pixels[second]];
    for (let at = 0; at < a.length; at++) {
      if (a[at] !== b[at] && !isSmoothing(first, second, at)) return false;
    }
    return true;
  }

  const candidates = [...Array(count).keys()];
  return cells.map((_, first) => candidates.filter((second) => areAlike(first, second)));
}

await withTab(async (tab) => {
  await tab.visit(written(primary));
  const variants = await tab.run(readCatalog);
  assert.equal(variants.length, 118);

  const samples = [];
  for (const [name, original] of Object.entries(originals)) {
    for (const change of changesTo(original)) {
      await tab.visit(written({ ...original, ...change }));
      const { drawing, lead } = await tab.run(readSample);
      const alike = variants.find((it) => it.title === lead)?.alike ?? [];
      samples.push({ title: `${name} with ${JSON.stringify(change)}`, drawing, alike });
    }
  }

  const buttons = [...variants, ...samples];
  await tab.run(setOut, buttons.map((it) => it.drawing));
  const drawnAlike = await tab.run(findDrawnAlike, await tab.photographBench(2), variants.length);
  const mistakes = buttons.flatMap(({ title, alike }, at) => {
    const said = alike.toSorted().join(", ");
    const drawn = drawnAlike[at].map((index) => variants[index].title).sort().join(", ");
    return said === drawn ? [] : [`${title} is said to match [${said}], but matches [${drawn}]`];
  });
  assert.deepEqual(mistakes, []);

  // If an original left the catalog, its changes would all be unlike anything, and show nothing.
  for (const name of Object.keys(originals)) {
    assert.notDeepEqual(samples.find((it) => it.title === `${name} with {}`).alike, [], name);
  }
});
