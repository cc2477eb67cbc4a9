// Catalogs that fill the limits, and a tour of the page that times each step with one of them.
import { withTab } from "./chromium.mjs";

const maxBytes = 200_000;
const look = "blue~white~40~20~8~0~red~flat~sans~14~600~0~as_written~navy~blue~2~2~50~0";

export const sampleHeights = [20, 64, 30, 50, 25, 45, 35];

export const times = (count, piece) => Array.from({ length: count }, (_, at) => piece(at)).join("");
export const name = (at) => at.toString(36);
export const option = (title, count) => `option ${title}${times(count, (at) => ` v${at}`)}\n`;

// Puts as many pieces as fit between a start and an end. The end is told how many there were.
export function filled(start, piece, end = () => "") {
  const pieces = [];
  let room = maxBytes - start.length - end(maxBytes).length;
  while ((room -= piece(pieces.length).length) >= 0) pieces.push(piece(pieces.length));
  return start + pieces.join("") + end(pieces.length);
}

// Enters the text and, if that's accepted, goes through every screen. The times are in
// milliseconds, up to the next frame.
export async function tour(text) {
  let found;
  await withTab(async (tab) => {
    await tab.visit(look);
    found = await tab.run(takeSteps, text, sampleHeights);
    found.megabytes = await tab.run(() => Math.round(performance.memory.usedJSHeapSize / 1e6));
  });
  return found;
}

async function takeSteps(text, sampleHeights) {
  const took = {};
  async function time(step, act) {
    const start = performance.now();
    await act();
    await new Promise((resolve) => requestAnimationFrame(() => setTimeout(resolve)));
    (took[step] ??= []).push(Math.round(performance.now() - start));
  }

  const words = (selector) => document.querySelector(selector)?.textContent;
  await press("Catalog");
  await press("Edit catalog");
  await until(() => document.querySelector(".catalog-dialog"));
  await time("read", () => enter("Catalog text", text));
  const findings = words(".mistakes li") ?? words(".catalog-dialog .counts");
  if (words(".mistakes li")) return { findings, took };

  await time("use", () => press("Use it"));
  await time("matches", () => press("Matches"));
  await time("tray", () => press("Compare states"));
  const heights = [];
  for (const height of sampleHeights) {
    await time("change", () => enter("Height as a number", height));
    heights.push(parseInt(document.querySelector(".result .specimen").style.height));
  }

  const home = document.querySelector(".home select");
  await time("family", () => set(home, home.lastElementChild.value));
  const lead = words(".result h3").trim();
  await time("details", () => document.querySelector(".result h3 button").click());
  await time("origins", () => press("Where its styles come from"));
  const origins = all(".origins .through").length;
  return { findings, tally: words(".tally"), heights, lead, origins, took };
}
