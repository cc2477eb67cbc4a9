// Serves the built site and opens it in Chromium, for the scripts that need a style sheet of their
// own or a picture's pixels. A page test has neither.
import { spawn } from "node:child_process";
import { once } from "node:events";
import { mkdtemp, readFile, rm } from "node:fs/promises";
import { createServer } from "node:http";
import { tmpdir } from "node:os";
import { extname, join } from "node:path";

const contentTypes = {
  ".html": "text/html",
  ".css": "text/css",
  ".js": "text/javascript",
  ".svg": "image/svg+xml",
};

const timeLimitMs = 300_000;

// Calls `use` with a tab, and leaves nothing running afterward.
export async function withTab(use) {
  const server = await serve(process.env.SITE);
  const profile = await mkdtemp(join(tmpdir(), "chromium-"));
  const browser = spawn(
    process.env.CHROME ?? process.env.CHROME_PATH ?? "chromium",
    [
      "--headless",
      "--remote-debugging-pipe",
      `--user-data-dir=${profile}`,
      "--disable-background-networking",
      "--disable-lcd-text",
      "--force-color-profile=srgb",
      "--hide-scrollbars",
      // Chromium refuses to start its sandbox as root.
      ...(process.getuid() === 0 ? ["--no-sandbox"] : []),
    ],
    { stdio: ["ignore", "ignore", "ignore", "pipe", "pipe"] },
  );
  const exited = once(browser, "exit");
  const deadline = setTimeout(() => browser.kill(), timeLimitMs);
  const send = connect(browser);
  try {
    const tab = await openTab(send, `http://127.0.0.1:${server.address().port}`);
    await Promise.race([use(tab), exited.then(() => Promise.reject(Error("Chromium stopped")))]);
  } finally {
    send("Browser.close");
    await exited;
    clearTimeout(deadline);
    server.close();
    await rm(profile, { recursive: true, maxRetries: 5 });
  }
}

async function serve(site) {
  const server = createServer(async (request, response) => {
    const { pathname } = new URL(request.url, "http://127.0.0.1");
    const file = join(site, pathname.endsWith("/") ? "index.html" : pathname);
    const body = await readFile(file).catch(() => null);
    const type = contentTypes[extname(file)] ?? "application/octet-stream";
    response.writeHead(body ? 200 : 404, { "content-type": type }).end(body);
  });
  await once(server.listen(0, "127.0.0.1"), "listening");
  return server;
}

// The DevTools protocol, on pipes 3 and 4. Each message is JSON, and ends with a zero byte.
function connect(browser) {
  const waiting = new Map();
  let lastId = 0;
  let unread = "";
  browser.stdio[3].on("error", () => {}); // It has stopped, which withTab reports.
  browser.stdio[4].setEncoding("utf8").on("data", (chunk) => {
    const messages = chunk.split("\0");
    messages[0] = unread + messages[0];
    unread = messages.pop();
    for (const message of messages.map((text) => JSON.parse(text))) {
      waiting.get(message.id)?.(message);
      waiting.delete(message.id);
    }
  });

  return (method, params = {}, sessionId) =>
    new Promise((resolve, reject) => {
      const id = ++lastId;
      waiting.set(id, ({ result, error }) =>
        error ? reject(Error(`${method}: ${error.message}`)) : resolve(result),
      );
      browser.stdio[3].write(JSON.stringify({ id, method, params, sessionId }) + "\0");
    });
}

async function openTab(sendToBrowser, origin) {
  const { targetId } = await sendToBrowser("Target.createTarget", { url: "about:blank" });
  const { sessionId } = await sendToBrowser("Target.attachToTarget", { targetId, flatten: true });
  const send = (method, params) => sendToBrowser(method, params, sessionId);
  for (const domain of ["Page", "DOM", "CSS"]) await send(`${domain}.enable`);
  await send("Page.addScriptToEvaluateOnNewDocument", {
    source: await readFile(new URL("in_page.js", import.meta.url), "utf8"),
  });

  // Calls a function in the page, where it can use in_page.js. Its arguments and result are JSON.
  async function run(action, ...values) {
    const { result, exceptionDetails } = await send("Runtime.evaluate", {
      expression: `(${action})(...${JSON.stringify(values)})`,
      awaitPromise: true,
      returnByValue: true,
    });
    if (exceptionDetails) throw Error(exceptionDetails.exception.description);
    return result.value;
  }

  const resize = (width, height, deviceScaleFactor) =>
    send("Emulation.setDeviceMetricsOverride", { width, height, deviceScaleFactor, mobile: false });

  async function open(url) {
    await resize(1280, 800, 1);
    const { errorText } = await send("Page.navigate", { url });
    if (errorText) throw Error(`${url}: ${errorText}`);
  }

  return {
    origin,
    open,
    run,

    // `look` is as a link has it. The page has taken it in once the label shows.
    async visit(look) {
      await open(`${origin}/?look=${encodeURIComponent(look)}&label=Buy`);
      await run(() => until(() => all(".stage .specimen")[0]?.textContent === "Buy"));
    },

    async pressTab() {
      for (const type of ["rawKeyDown", "keyUp"]) {
        await send("Input.dispatchKeyEvent", { type, key: "Tab", windowsVirtualKeyCode: 9 });
      }
    },

    // Holds each selector's matches in its states, as in { button: ["hover"] }. A real pointer or a
    // real focus could only be on one of them at a time.
    async force(statesBySelector) {
      const { root } = await send("DOM.getDocument", { depth: 0 });
      for (const [selector, forcedPseudoClasses] of Object.entries(statesBySelector)) {
        const { nodeIds } = await send("DOM.querySelectorAll", { nodeId: root.nodeId, selector });
        await Promise.all(
          nodeIds.map((nodeId) => send("CSS.forcePseudoState", { nodeId, forcedPseudoClasses })),
        );
      }
    },

    // A PNG in base64, with `scale` pixels across each of the page's.
    async photographBench(scale = 1) {
      const { width, height } = await run(() => all("#bench")[0].getBoundingClientRect().toJSON());
      await resize(width, height, scale);
      return (await send("Page.captureScreenshot", { optimizeForSpeed: true })).data;
    },
  };
}
