#!/usr/bin/env node
// A copied link is the page's whole address, wherever that is, and a new browser needs nothing else.
import assert from "node:assert/strict";
import { withTab } from "./support/chromium.mjs";

async function adjustAndCopy() {
  await press("Pin Button primary small rounded");
  enter("Height as a number", 48);
  set(document.querySelector(".home select"), "Console");
  return { link: await copiedBy("Copy link"), address: location.href };
}

async function readBack() {
  await press("Compare states");
  await until(() => document.querySelector(".finalist"));
  return {
    height: fieldCalled("Height as a number").value,
    family: document.querySelector(".home select").value,
    pins: finalists(),
  };
}

// There are more of these than a browser lets the address bar keep up with.
async function staleLinks() {
  const stale = [];
  for (let radius = 100; radius < 180; radius++) {
    enter("Corner radius as a number", radius);
    const link = await copiedBy("Copy link");
    if (!link.includes(`~${radius}~`)) stale.push(link);
    await new Promise((resolve) => setTimeout(resolve));
  }
  return stale;
}

await withTab(async (tab) => {
  const otherHost = tab.origin.replace("127.0.0.1", "localhost");
  for (const page of [`${tab.origin}/`, `${tab.origin}/index.html`, `${otherHost}/kit/buttons/`]) {
    await tab.open(page);
    const { link, address } = await tab.run(adjustAndCopy);
    assert.equal(link, address);
    assert.ok(link.startsWith(`${page}?`), link);

    await withTab(async (friend) => {
      await friend.open(link);
      assert.deepEqual(await friend.run(readBack), {
        height: "48",
        family: "Console",
        pins: ["Button primary small rounded"],
      });
    });
  }

  assert.deepEqual(await tab.run(staleLinks), []);
});
