// Opens the built site in Chromium, for the two things that a Stet test can't do: change the
// browser's default font, and reset its graphics.
import { spawn } from "node:child_process";
import { once } from "node:events";
import { mkdtemp, readFile, rm } from "node:fs/promises";
import { createServer } from "node:http";
import { tmpdir } from "node:os";
import { join } from "node:path";
import { setTimeout as sleep } from "node:timers/promises";

const longestRunMs = 300_000;

export async function withChromium(work) {
  const server = await serve(process.env.SITE);
  const profile = await mkdtemp(join(tmpdir(), "pedal-cinema-"));
  const chromium = spawn(
    process.env.CHROME_PATH ?? process.env.CHROME ?? "chromium",
    ["--headless", "--no-sandbox", "--remote-debugging-pipe", `--user-data-dir=${profile}`],
    { stdio: ["ignore", "ignore", "ignore", "pipe", "pipe"], timeout: longestRunMs },
  );
  const closed = once(chromium, "close");
  const send = connect(chromium);
  try {
    const site = `http://127.0.0.1:${server.address().port}`;
    await work({ send, openTab: (options) => openTab(send, site, options) });
  } finally {
    chromium.kill();
    await closed;
    server.close();
    await rm(profile, { recursive: true, force: true, maxRetries: 10 });
  }
}

// Asks again and again, for up to a minute, and says whether the answer was ever yes.
export async function becomesTrue(ask) {
  const deadline = Date.now() + 60_000;
  while (!(await ask())) {
    if (Date.now() > deadline) return false;
    await sleep(50);
  }
  return true;
}

async function serve(folder) {
  const server = createServer(async (request, response) => {
    const path = new URL(request.url, "http://site").pathname.replace(/\/$/, "/index.html");
    const body = await readFile(join(folder, path)).catch(() => null);
    const type = path.endsWith(".js") ? "text/javascript" : "text/html";
    response.writeHead(body ? 200 : 404, { "content-type": type }).end(body);
  });
  await once(server.listen(0, "127.0.0.1"), "listening");
  return server;
}

// Gives a function that sends a command of the DevTools protocol, and waits for its answer.
function connect(chromium) {
  const waiting = new Map();
  let lastId = 0;
  let unread = "";
  chromium.stdio[4].setEncoding("utf8").on("data", (text) => {
    const messages = (unread + text).split("\0");
    unread = messages.pop();
    for (const { id, result, error } of messages.map((it) => JSON.parse(it))) {
      if (error) waiting.get(id).reject(new Error(error.message));
      else waiting.get(id)?.resolve(result);
      waiting.delete(id);
    }
  });
  chromium.on("exit", () => waiting.forEach((it) => it.reject(new Error("Chromium has stopped"))));

  return (method, params = {}, sessionId) => new Promise((resolve, reject) => {
    waiting.set(++lastId, { resolve, reject });
    chromium.stdio[3].write(JSON.stringify({ id: lastId, method, params, sessionId }) + "\0");
  });
}

// Each tab has storage of its own.
async function openTab(sendToBrowser, site, { hasTouch = false } = {}) {
  const { browserContextId } = await sendToBrowser("Target.createBrowserContext");
  const target = await sendToBrowser("Target.createTarget", { url: "about:blank", browserContextId });
  const { sessionId } = await sendToBrowser("Target.attachToTarget", { ...target, flatten: true });
  const send = (method, params) => sendToBrowser(method, params, sessionId);
  await send("Emulation.setFocusEmulationEnabled", { enabled: true });
  await send("Emulation.setTouchEmulationEnabled", { enabled: hasTouch });

  const tab = {
    send,
    close: () => sendToBrowser("Target.disposeBrowserContext", { browserContextId }),

    // Calls a function in the page, so it can use nothing from outside but its arguments.
    async run(code, ...args) {
      const expression = `(${code})(...${JSON.stringify(args)})`;
      const { result, exceptionDetails } =
        await send("Runtime.evaluate", { expression, awaitPromise: true, returnByValue: true });
      if (exceptionDetails) throw new Error(result.description);
      return result.value;
    },

    async waitFor(selector) {
      const isThere = () => tab.run((it) => document.querySelector(it) != null, selector);
      if (!(await becomesTrue(isThere))) throw new Error(`${selector} never appeared`);
    },

    async visit(address) {
      await send("Page.navigate", { url: site + address });
      await tab.waitFor("#stage[width]");
    },

    resize: (width, height) => send(
      "Emulation.setDeviceMetricsOverride",
      { width, height, deviceScaleFactor: 1, mobile: false },
    ),

    keyDown: (key) => send("Input.dispatchKeyEvent", { type: "keyDown", key }),
    keyUp: (key) => send("Input.dispatchKeyEvent", { type: "keyUp", key }),

    async press(key) {
      await tab.keyDown(key);
      await tab.keyUp(key);
    },
  };
  return tab;
}
