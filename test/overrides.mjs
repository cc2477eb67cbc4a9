#!/usr/bin/env node
// Applying the listed overrides reproduces the sample: in Chromium, on a real <button>, for every
// variant and in every mix of states. The CSS and the class are those that the page gives to copy,
// and all that was copied, for every variant and sample, shares one sheet as it would in an app.
//
// The components are made up, and have no style sheets. So each is given two that draw it as the
// tray does, with a rule for each state that has just what changes there.
import assert from "node:assert/strict";
import { withTab } from "./support/chromium.mjs";
import { signUp, written } from "./support/looks.mjs";

const samples = {
  "the first design": written(signUp),
  "the toolbar's design":
    "white~#111827~30~12~4~1~#d1d5db~flat~sans~13~500~0~as_written~#f0f0f0~#2563eb~2~2~50~0",
  // Each of the next two is DialogAction danger normal, or nearly. The second's hover fill needs no
  // override there, so the fill's mustn't reach it.
  "a button that exists":
    "#dc2626~white~40~16~6~0~transparent~flat~sans~14~600~0~as_written~#bd2121~#dc2626~3~0~50~0",
  "a new fill with the old hover fill":
    "teal~white~40~16~6~0~transparent~flat~sans~14~600~0~as_written~#bd2121~#dc2626~3~0~50~0",
  "the least of everything":
    "transparent~black~20~0~0~0~transparent~soft~serif~10~300~0~as_written~transparent~red~0~0~10~0",
  "the most of everything":
    "gold~navy~64~48~999~4~crimson~hard~mono~24~900~20~uppercase~gold~lime~6~6~100~100",
  "translucent colors":
    "#7c3aed80~#000000c0~37~11~13~3~#db277740~raised~sans~17~450~5~uppercase~#0f766e01~#ff000080~1~5~35~7",
};

// A plain sheet has one class, and comes before the overrides. A strong one comes after them, has a
// class for each option, and says `border: none` where there's no border. With a strong one, the
// overrides are also in the opposite order.
const sheets = ["plain", "strong"];

// The first four are the tray's rows. `shows` has the rows whose changes a state should have.
const states = [
  { name: "at rest", shows: [] },
  { name: "hovered", shows: [1] },
  { name: "focused", shows: [2] },
  { name: "disabled", shows: [3] },
  { name: "hovered and focused", shows: [1, 2] },
  { name: "hovered and disabled", shows: [3] },
];

// Pins each variant in turn, and gives its drawing in each state, and the CSS that the tray copies.
async function readTray(titles) {
  await press("Compare states");
  const found = [];
  for (const title of titles) {
    await inspect(title);
    await press(`Pin ${title}`);
    await until(() => finalists().join() === title);
    const css = await copiedBy(`Copy CSS for ${title}`);
    found.push({ title, css, drawings: all(".finalist .specimen").map((it) => it.style.cssText) });
    await press("Unpin all");
  }
  return found;
}

// The sample's drawing in each state, and each variant's code from its details.
async function readCode(titles) {
  await press("Compare states");
  await until(() => document.querySelector(".wanted"));
  const wanted = all(".wanted .specimen").map((it) => it.style.cssText);
  await press("Close tray");
  await press("Catalog");
  const codes = [];
  for (const title of titles) codes.push(await codeOf(title));
  return { wanted, codes };
}

// The sample is the first row, with a column for each state, and each variant has a row below it.
function setOut(states, sheetName, wanted, variants, codes, allCopied) {
  const declarations = (drawing) => drawing.split(";").map((it) => it.trim());
  function changes(drawings, row) {
    const unchanged = declarations(drawings[0]);
    return declarations(drawings[row]).filter((it) => !unchanged.includes(it)).join(";");
  }

  const add = openBench({ columns: states.length, width: 224, height: 112 });
  for (const { shows } of states) {
    add("span").style.cssText = [wanted[0], ...shows.map((row) => changes(wanted, row))].join(";");
  }

  const isStrong = sheetName === "strong";
  const rules = variants.map(({ drawings }, row) => {
    const { className } = codes[row];
    for (const { name } of states) {
      const button = add("button");
      button.className += ` existing kind size ${className ?? ""}`;
      button.dataset.state = name;
      button.disabled = name.includes("disabled");
    }

    const selector = isStrong ? ".existing.kind.size" : ".existing";
    const isBorderless = isStrong && drawings[0].includes("border-width: 0px");
    const own = `${selector} { ${drawings[0]} ${isBorderless ? "border: none" : ""} }
      ${selector}:hover:where(:enabled) { ${changes(drawings, 1)} }
      ${selector}:focus-visible { ${changes(drawings, 2)} }
      ${selector}:disabled { ${changes(drawings, 3)} }`;

    // Every component has the same classes, so its own CSS is kept to its row's cells.
    for (const cell of all("#bench > div").slice(-states.length)) cell.dataset.row = row;
    return `@scope ([data-row="${row}"]) { ${own} }`;
  });

  const inOrder = isStrong ? [...allCopied.toReversed(), ...rules] : [...rules, ...allCopied];
  const sheet = new CSSStyleSheet();
  sheet.replaceSync(`:where(#bench button) { all: unset } ${inOrder.join("\n")}`);
  document.adoptedStyleSheets = [sheet];
}

// Compares each button with the sample, both by its pixels and by every style that Chromium has
// computed, since an override that can't be seen has to match too.
async function findMismatches(states, sheetName, titles, png) {
  const cells = await cellsOf(png);
  const elements = all("#bench .specimen");
  const computed = elements.map((element) => getComputedStyle(element));
  const names = [...computed[0]].filter((name) => !name.startsWith("--"));
  const wanted = states.map((_, at) => names.map((name) => computed[at].getPropertyValue(name)));
  const isBorderless = sheetName === "strong" && computed[0].borderTopWidth === "0px";
  return elements.flatMap((_, at) => {
    const [row, column] = [Math.floor(at / states.length), at % states.length];
    const state = states[column].name;
    const wrong = names.filter((name, index) => {
      // The ring's properties are only the sample's while it's focused.
      if (/^outline-(color|offset)$/.test(name) && !state.includes("focused")) return false;
      // Where neither has a border, `border: none` leaves it with no style or color to compare.
      if (/^border-.*-(style|color)$/.test(name) && isBorderless) return false;
      return computed[at].getPropertyValue(name) !== wanted[column][index];
    });
    if (!areIdentical(cells[at], cells[column])) wrong.push("pixels");
    return wrong.length > 0 ? [`${titles[row - 1]}, ${state}: ${wrong.join(", ")}`] : [];
  });
}

await withTab(async (tab) => {
  async function mismatches(titles, sheet, ...bench) {
    await tab.run(setOut, states, sheet, ...bench);
    await tab.force({
      '[data-state="hovered"], [data-state="hovered and disabled"]': ["hover"],
      '[data-state="focused"]': ["focus", "focus-visible"],
      '[data-state="hovered and focused"]': ["hover", "focus", "focus-visible"],
    });
    return tab.run(findMismatches, states, sheet, titles, await tab.photographBench());
  }

  const [firstLook] = Object.values(samples);
  await tab.visit(firstLook);
  const titles = await tab.run(() => catalogTitles());
  assert.equal(titles.length, 118);
  const variants = await tab.run(readTray, titles);

  const visits = [];
  for (const [name, look] of Object.entries(samples)) {
    await tab.visit(look);
    visits.push({ name, look, ...(await tab.run(readCode, titles)) });
  }
  assert.deepEqual(variants.map((it) => it.css), visits[0].codes.map((it) => it.css));
  const allCopied = visits.flatMap(({ codes }) => codes.map((it) => it.css));

  for (const { name, look, wanted, codes } of visits) {
    await tab.visit(look);
    for (const sheet of sheets) {
      const found = await mismatches(titles, sheet, wanted, variants, codes, allCopied);
      assert.deepEqual({ name, sheet, found }, { name, sheet, found: [] });
    }
  }

  // The bench can tell: with no class, one variant differs from the first design in each state.
  await tab.visit(firstLook);
  const [first] = variants;
  const unadjusted = await mismatches(titles, "plain", visits[0].wanted, [first], [{}], allCopied);
  assert.equal(unadjusted.filter((it) => /padding-left.*pixels$/.test(it)).length, states.length);
});
