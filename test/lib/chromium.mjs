// Opens the built site in Chromium, for what Stet's page tests can't ask of a browser.
import { spawn } from "node:child_process";
import { once } from "node:events";
import { mkdtempSync, readFileSync, rmSync } from "node:fs";
import { createServer } from "node:http";
import { tmpdir } from "node:os";
import { extname, join } from "node:path";
import { setTimeout as sleep } from "node:timers/promises";

const types = {
  ".html": "text/html",
  ".css": "text/css",
  ".js": "text/javascript",
  ".mjs": "text/javascript",
  ".svg": "image/svg+xml",
};

function serve(request, response) {
  const path = new URL(request.url, "http://site").pathname.replace(/\/$/, "/index.html");
  try {
    const body = readFileSync(join(process.env.SITE, path));
    response.writeHead(200, { "content-type": types[extname(path)] ?? "text/plain" }).end(body);
  } catch {
    response.writeHead(404).end();
  }
}

// Returns a function that sends a command of the DevTools protocol, and waits for its answer.
function connect(browser) {
  const waiting = new Map();
  let count = 0;
  let unread = "";
  browser.stdio[4].setEncoding("utf8").on("data", (text) => {
    const messages = (unread + text).split("\0");
    unread = messages.pop();
    for (const message of messages.map((it) => JSON.parse(it))) waiting.get(message.id)?.(message);
  });

  return async (method, params = {}, sessionId = undefined) => {
    const id = ++count;
    browser.stdio[3].write(`${JSON.stringify({ id, method, params, sessionId })}\0`);
    const { result, error } = await new Promise((resolve) => waiting.set(id, resolve));
    if (error) throw new Error(`${method}: ${error.message}`);
    return result;
  };
}

class Tab {
  constructor(send) {
    this.send = send;
  }

  // Calls a function in the page.
  async run(code, ...args) {
    const { result, exceptionDetails } = await this.send("Runtime.evaluate", {
      expression: `(${code})(...${JSON.stringify(args)})`,
      awaitPromise: true,
      returnByValue: true,
    });
    if (exceptionDetails) throw new Error(exceptionDetails.exception.description);
    return result.value;
  }

  // This is a PNG, in base 64.
  async picture() {
    return (await this.send("Page.captureScreenshot", { optimizeForSpeed: true })).data;
  }

  async waitFor(selector) {
    for (let tries = 0; tries < 600; tries++) {
      if (await this.run((it) => document.querySelector(it) !== null, selector)) return;
      await sleep(50);
    }

    throw new Error(`nothing matches ${selector}`);
  }

  async click(selector) {
    await this.waitFor(selector);
    await this.run((it) => document.querySelector(it).click(), selector);
  }

  async openGig(number) {
    await this.click("[aria-label='Set list']");
    await this.click(`.set-list ol > li:nth-of-type(${number}) button`);
    await this.waitFor(".page:not(:has(.set-list))");
  }
}

export async function withTab(steps) {
  const server = createServer(serve).listen(0, "127.0.0.1");
  await once(server, "listening");
  const profile = mkdtempSync(join(tmpdir(), "taxi-"));
  const browser = spawn(
    process.env.CHROME_PATH ?? process.env.CHROME ?? "chromium",
    ["--headless", "--no-sandbox", "--remote-debugging-pipe", `--user-data-dir=${profile}`],
    { stdio: ["ignore", "ignore", "ignore", "pipe", "pipe"], timeout: 300_000 },
  );
  const [send, exited] = [connect(browser), once(browser, "exit")];
  try {
    const { targetId } = await send("Target.createTarget", { url: "about:blank" });
    const { sessionId } = await send("Target.attachToTarget", { targetId, flatten: true });
    const tab = new Tab((method, params) => send(method, params, sessionId));
    await tab.send("Page.navigate", { url: `http://127.0.0.1:${server.address().port}/` });
    await tab.waitFor(".board");
    await steps(tab);
  } finally {
    send("Browser.close");
    await exited;
    server.close();
    rmSync(profile, { recursive: true, force: true, maxRetries: 5 });
  }
}
