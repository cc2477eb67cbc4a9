#!/usr/bin/env node
// Overrides that touch the focus ring give exactly the sample's, whatever the button had before.
// The buttons here have none of the page's styles, and get the focus from a real Tab.
import assert from "node:assert/strict";
import { withTab } from "./support/chromium.mjs";
import { signUp, written } from "./support/looks.mjs";

const lookWith = ({ color, width, offset }) =>
  written({ ...signUp, ringColor: color, ringWidth: width, ringOffset: offset });

const signUpRing = { color: "rgb(37, 99, 235)", width: 2, offset: 2 };
const shop = `family Shop
component Buy
  style fill:#2563eb ink:#ffffff height:40 padding:20 radius:8 weight:600 hover_fill:shade
`;

// A variant for each mix of the ring's properties that are Sign-up's, or aren't.
const everyMix = `${shop}
  option color same other
  option width same zero wide
  option offset same other
  style ring_color:#2563eb ring_width:2 ring_offset:2
  style color=other ring_color:red
  style width=zero ring_width:0
  style width=wide ring_width:5
  style offset=other ring_offset:4
`;

const everySheet = [
  "",
  "& { all: unset }",
  "& { outline: 1px dashed }",
  "&:focus { outline: 0 }",
  "&:focus-visible { outline: none }",
  "&:focus-visible { outline-style: none; outline-offset: -3px }",
  "&:focus-visible { outline: 5px auto -webkit-focus-ring-color }",
  "&:focus-visible { outline: thick double transparent; outline-offset: 1em }",
];

async function visit(tab, catalog, ring) {
  await tab.run((text) => localStorage.setItem("catalog", text), catalog);
  await tab.visit(lookWith(ring));
}

// Replaces the page with a button for each of its own sheets, which come after the overrides.
function setOut({ className, css }, ownSheets) {
  for (const sheet of document.styleSheets) sheet.disabled = true;
  const sheet = new CSSStyleSheet();
  sheet.replaceSync(css + ownSheets.map((own, at) => own.replaceAll("&", `#own${at}`)).join(""));
  document.adoptedStyleSheets = [sheet];
  const button = (at) =>
    Object.assign(document.createElement("button"), { id: `own${at}`, className });
  document.body.replaceChildren(...ownSheets.map((_, at) => button(at)));
}

function focusedRing() {
  const style = getComputedStyle(document.activeElement);
  return `#${document.activeElement.id} ${style.outline} ${style.outlineOffset}`;
}

async function expectRing(tab, code, ownSheets, { color, width, offset }) {
  await tab.run(setOut, code, ownSheets);
  for (const [at, own] of ownSheets.entries()) {
    await tab.pressTab();
    const [found, wanted] = [await tab.run(focusedRing), `${color} solid ${width}px ${offset}px`];
    assert.equal(found, `#own${at} ${wanted}`, `${own} with ${code.css} has ${found}`);
  }
}

await withTab(async (tab) => {
  await tab.visit(lookWith(signUpRing));

  const ringless = `${shop}  style ring_color:#2563eb ring_width:0 ring_offset:2`;
  const turnedOff = ["&:focus-visible { outline: none }", "&:focus-visible { outline: 0 }"];
  for (const [catalog, ring, count, ownSheets] of [
    [ringless, signUpRing, "1 override", turnedOff],
    [shop, signUpRing, "3 overrides", [""]],
    [shop, { ...signUpRing, width: 0 }, "3 overrides", [""]],
  ]) {
    await visit(tab, catalog, ring);
    const advice = await tab.run(() => all(".advice")[0].textContent);
    assert.equal(advice, `Use Shop's Buy. It matches exactly with ${count}.`);
    await expectRing(tab, await tab.run(() => codeOf("Buy")), ownSheets, ring);
  }

  // Each of these rings is one variant's own, and that one gets no CSS.
  for (const ring of [signUpRing, { color: "rgb(255, 0, 0)", width: 0, offset: 4 }]) {
    await visit(tab, everyMix, ring);
    const codes = [];
    for (const title of await tab.run(() => catalogTitles())) {
      codes.push(await tab.run((it) => codeOf(it), title));
    }

    const withCss = codes.filter((code) => code.css !== "");
    assert.deepEqual([codes.length, withCss.length], [12, 11]);
    for (const code of withCss) await expectRing(tab, code, everySheet, ring);
  }
});
