// Drives the built site in Chromium, for what a page test can't ask of a browser.
import { spawn } from "node:child_process";
import { once } from "node:events";
import { mkdtemp, readFile, rm } from "node:fs/promises";
import { createServer } from "node:http";
import { tmpdir } from "node:os";
import { extname, join } from "node:path";
import { setTimeout as sleep } from "node:timers/promises";

const contentTypes = { ".html": "text/html", ".js": "text/javascript", ".css": "text/css" };

// Any address that isn't one of the site's files is some other page.
async function serveSite() {
  const server = createServer(async (request, response) => {
    const path = new URL(request.url, "http://localhost").pathname.replace(/\/$/, "/index.html");
    const body = await readFile(join(process.env.SITE, path)).catch(() => "Elsewhere");
    response.writeHead(200, { "content-type": contentTypes[extname(path)] ?? "text/html" });
    response.end(body);
  });
  await once(server.listen(0, "127.0.0.1"), "listening");
  return server;
}

// Returns a function that sends one command of the DevTools protocol, and gives its result.
function connect(browser) {
  const waiting = new Map();
  let unread = "";
  browser.stdio[4].setEncoding("utf8").on("data", (text) => {
    const messages = (unread + text).split("\0");
    unread = messages.pop();
    for (const reply of messages.map((message) => JSON.parse(message))) waiting.get(reply.id)?.(reply);
  });

  return (method, params = {}, sessionId = undefined) => new Promise((resolve, reject) => {
    const id = waiting.size + 1;
    waiting.set(id, ({ result, error }) => error ? reject(Error(`${method}: ${error.message}`)) : resolve(result));
    browser.stdio[3].write(JSON.stringify({ id, method, params, sessionId }) + "\0");
  });
}

class Tab {
  constructor(send, origin) { Object.assign(this, { send, origin }); }

  // Calls a function in the page, with arguments and a result that JSON can hold.
  async run(code, ...args) {
    const expression = `(${code})(...${JSON.stringify(args)})`;
    const reply = await this.send("Runtime.evaluate", { expression, awaitPromise: true, returnByValue: true });
    if (reply.exceptionDetails) throw Error(reply.exceptionDetails.exception.description);
    return reply.result.value;
  }

  // The page can't be asked anything while it's being replaced, so a failure is tried again too.
  async until(code, ...args) {
    for (let tries = 0; tries < 600; tries++) {
      if (await this.run(code, ...args).catch(() => false)) return;
      await sleep(50);
    }
    throw Error(`gave up waiting for ${code} with ${JSON.stringify(args)}`);
  }

  async visit(path) {
    await this.send("Page.navigate", { url: this.origin + path });
    await this.until((path) => location.pathname === path && document.readyState === "complete", path);
  }

  async openDrill(round, rung, shift = []) {
    const drill = { round, rung, practice: [], shift, earlier: [], is_shift_over: false };
    await this.visit("/elsewhere");
    await this.run((text) => localStorage.setItem("drill", text), JSON.stringify(drill));
    await this.visit("/");
    await this.until(() => document.querySelector(".chart") !== null);
  }

  click(label) {
    return this.until((label) => {
      const control = [...document.querySelectorAll("button, cite")].find((it) => it.textContent === label);
      control?.click();
      return control !== undefined;
    }, label);
  }

  async answer(time) {
    await this.run(() => document.querySelector("#answer").focus());
    await this.send("Input.insertText", { text: time });
    await this.click("Play it out");
    await this.click("Skip to the news");
    await this.until(() => document.querySelector(".review") !== null);
  }

  texts(selector) {
    return this.run((selector) => [...document.querySelectorAll(selector)].map((it) => it.textContent), selector);
  }
}

// Finds Chromium, and leaves it its sandbox or not, as `stet test` does.
export async function withTab(steps) {
  const { CHROME, CHROME_PATH, STET_NO_BROWSER_SANDBOX } = process.env;
  const [server, profile] = [await serveSite(), await mkdtemp(join(tmpdir(), "drill-"))];
  const flags = ["--headless", "--remote-debugging-pipe", "--window-size=1280,1200", `--user-data-dir=${profile}`];
  if (STET_NO_BROWSER_SANDBOX) flags.push("--no-sandbox");
  const browser = spawn(CHROME ?? CHROME_PATH ?? "chromium", flags, {
    stdio: ["ignore", "ignore", "ignore", "pipe", "pipe"],
    timeout: 300_000,
  });
  const [send, exited] = [connect(browser), once(browser, "exit")];

  async function start() {
    const { targetId } = await send("Target.createTarget", { url: "about:blank" });
    const { sessionId } = await send("Target.attachToTarget", { targetId, flatten: true });
    await steps(new Tab((method, params) => send(method, params, sessionId), `http://127.0.0.1:${server.address().port}`));
  }

  try {
    await Promise.race([start(), exited.then(() => Promise.reject(Error("Chromium has stopped")))]);
  } finally {
    browser.kill();
    await exited;
    server.close();
    await rm(profile, { recursive: true, force: true, maxRetries: 10 });
  }
}
