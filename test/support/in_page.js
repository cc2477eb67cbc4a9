// Runs in the page, before its own code. It has the steps that the scripts take there, and a bench
// on which buttons are set out to be compared.

const all = (selector, within = document) => [...within.querySelectorAll(selector)];

async function until(find) {
  const deadline = performance.now() + 30_000;
  while (performance.now() < deadline) {
    const found = find();
    if (found) return found;
    await new Promise((resolve) => setTimeout(resolve));
  }
  throw Error(`this never came true: ${find}`);
}

const labelOf = (button) => button.ariaLabel ?? button.textContent.trim();

async function press(label) {
  (await until(() => all("button").find((button) => labelOf(button) === label))).click();
}

// Presses a button, and gives what it copies.
async function copiedBy(label) {
  let copied;
  navigator.clipboard.writeText = async (text) => void (copied = text);
  await press(label);
  return until(() => copied);
}

function set(field, value) {
  field.value = value;
  field.dispatchEvent(new Event("input", { bubbles: true }));
  field.dispatchEvent(new Event("change", { bubbles: true }));
}

const fieldCalled = (label) => document.querySelector(`[aria-label="${label}"]`);
const enter = (label, value) => set(fieldCalled(label), value);

// The tray has to be open.
const finalists = () => all(".tray .variant-name").map((it) => it.textContent);

// The title of every variant. It leaves the Catalog tab open.
async function catalogTitles() {
  await press("Catalog");
  await until(() => document.querySelector(".wall"));
  return all(".wall button").map((button) => button.ariaLabel.replace("Details of ", ""));
}

async function inspect(title) {
  await press(`Details of ${title}`);
  await until(() => document.querySelector(".inspector h2")?.textContent.trim() === title);
}

// The class and the CSS that a variant's details give to copy.
async function codeOf(title) {
  await inspect(title);
  const shown = (name) => all(`.inspector pre[aria-label="${name}"]`)[0]?.textContent.trim() ?? "";
  return { className: shown("Markup").match(/ class="(.*?)"/)?.[1], css: shown("CSS") };
}

// A drawing is the style that the page gives a specimen.
const drawingAt = (selector) => document.querySelector(selector).style.cssText;

// Replaces the page with an empty bench. Its backdrop is the color of an artboard's dots, which
// show through a button that has no fill.
function openBench({ columns, width, height }) {
  const model = document.querySelector(":is(.stage, #bench) .specimen");
  const bench = document.createElement("div");
  bench.id = "bench";
  bench.style.cssText = `display: grid; width: max-content; background: #e7e5e4;
    grid: auto-flow ${height}px / repeat(${columns}, ${width}px)`;
  document.body.replaceChildren(bench);

  // Adds an element that has a specimen's class and label, and none of its look, to the next cell.
  return (tag) => {
    const element = document.createElement(tag);
    for (const { name, value } of model.attributes) {
      if (name !== "style") element.setAttribute(name, value);
    }
    element.append(model.firstElementChild.cloneNode(true));
    const cell = bench.appendChild(document.createElement("div"));

    // With a layer of its own, every cell is cut into tiles at the same places. A cut through a
    // curve changes how it's smoothed.
    cell.style.cssText = `display: flex; align-items: start; padding: 16px; background: inherit;
      will-change: transform`;
    return cell.appendChild(element);
  };
}

// Cuts a PNG of the bench, in base64, into each cell's pixels.
async function cellsOf(png) {
  const bytes = Uint8Array.from(atob(png), (character) => character.charCodeAt(0));
  const picture = await createImageBitmap(new Blob([bytes]));
  const canvas = new OffscreenCanvas(picture.width, picture.height);
  const context = canvas.getContext("2d", { willReadFrequently: true });
  context.drawImage(picture, 0, 0);
  return all("#bench > div").map((cell) => {
    const { x, y, width, height } = cell.getBoundingClientRect();
    return context.getImageData(...[x, y, width, height].map((it) => it * devicePixelRatio));
  });
}

function areIdentical(first, second) {
  const [a, b] = [first, second].map((cell) => new Uint32Array(cell.data.buffer));
  for (let at = 0; at < a.length; at++) if (a[at] !== b[at]) return false;
  return true;
}
