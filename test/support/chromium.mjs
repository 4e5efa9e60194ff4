// Plays the built page in a real Chromium, for what a page test can't do: withhold sound until a
// finger lifts, take the focus from the window, or restart the graphics.
import { spawn } from "node:child_process";
import { once } from "node:events";
import { mkdtemp, readFile, rm } from "node:fs/promises";
import { createServer } from "node:http";
import { tmpdir } from "node:os";
import { join } from "node:path";
import { setTimeout as sleep } from "node:timers/promises";

export const desktop = { width: 1280, height: 800, mobile: false };
export const phone = { width: 375, height: 667, mobile: true };

const time_limit = 180_000;

// Opens the game in a new browser, and closes that when `play` ends. `spy` is a function to run in
// the page before it loads.
export async function with_game({ screen = desktop, address = "/", flags = [], spy }, play) {
  const server = await serve(process.env.SITE);
  const profile = await mkdtemp(join(tmpdir(), "newt-"));
  const chromium = spawn(
    process.env.CHROME ?? process.env.CHROME_PATH ?? "chromium",
    ["--headless", "--no-sandbox", "--remote-debugging-pipe", `--user-data-dir=${profile}`, ...flags],
    { stdio: ["ignore", "ignore", "ignore", "pipe", "pipe"], timeout: time_limit },
  );

  const exited = once(chromium, "exit");
  try {
    const ask_browser = connect(chromium);
    const { targetId } = await ask_browser("Target.createTarget", { url: "about:blank" });
    const { sessionId } = await ask_browser("Target.attachToTarget", { targetId, flatten: true });
    const tab = new Tab(ask_browser, sessionId);
    await tab.resize(screen);
    await tab.ask("Emulation.setTouchEmulationEnabled", { enabled: screen.mobile });
    await tab.ask("Page.enable");
    if (spy) await tab.ask("Page.addScriptToEvaluateOnNewDocument", { source: `(${spy})()` });
    await tab.ask("Page.navigate", { url: `http://127.0.0.1:${server.address().port}${address}` });
    await tab.until(() => document.querySelector("#scene")?.width > 300);
    await play(tab);
  } finally {
    chromium.kill();
    await exited;
    server.close();
    await rm(profile, { recursive: true, maxRetries: 10 });
  }
}

async function serve(site) {
  const server = createServer(async (request, response) => {
    const { pathname } = new URL(request.url, "http://127.0.0.1");
    const file = join(site, pathname === "/" ? "index.html" : pathname);
    const body = await readFile(file).catch(() => null);
    const type = file.endsWith(".js") ? "text/javascript" : "text/html";
    response.writeHead(body ? 200 : 404, { "content-type": type }).end(body);
  });

  await once(server.listen(0, "127.0.0.1"), "listening");
  return server;
}

// DevTools' messages are JSON, and each ends in a zero byte.
function connect(chromium) {
  const [, , , requests, replies] = chromium.stdio;
  const waiting = new Map();
  let last_id = 0, unread = "";
  replies.setEncoding("utf8").on("data", text => {
    const messages = (unread + text).split("\0");
    unread = messages.pop();
    for (const reply of messages.map(it => JSON.parse(it))) waiting.get(reply.id)?.(reply);
  });

  chromium.on("exit", () => waiting.forEach(answer => answer({ error: { message: "Chromium quit" } })));
  return async (method, params = {}, sessionId) => {
    const id = ++last_id;
    requests.write(`${JSON.stringify({ id, method, params, sessionId })}\0`);
    const { result, error } = await new Promise(answer => waiting.set(id, answer));
    if (error) throw new Error(`${method}: ${error.message}`);
    return result;
  };
}

class Tab {
  constructor(ask_browser, session) {
    this.ask_browser = ask_browser;
    this.ask = (method, params) => ask_browser(method, params, session);
  }

  // Calls a function in the page, which doesn't take that for a touch or a key.
  async run(code, ...values) {
    const expression = `(${code})(...${JSON.stringify(values)})`;
    const reply = await this.ask("Runtime.evaluate", { expression, awaitPromise: true, returnByValue: true });
    if (reply.exceptionDetails) throw new Error(`${code}: ${reply.result.description}`);
    return reply.result.value;
  }

  async until(condition, ...values) {
    const deadline = Date.now() + 60_000;
    while (!(await this.run(condition, ...values))) {
      if (Date.now() > deadline) throw new Error(`never true: ${condition}`);
      await sleep(20);
    }
  }

  resize(screen) {
    return this.ask("Emulation.setDeviceMetricsOverride", { ...screen, deviceScaleFactor: 1 });
  }

  text(selector) {
    return this.run(it => document.querySelector(it)?.textContent, selector);
  }

  key_down(key) { return this.ask("Input.dispatchKeyEvent", { type: "keyDown", key, text: key }); }
  key_up(key) { return this.ask("Input.dispatchKeyEvent", { type: "keyUp", key }); }

  async press(key) {
    await this.key_down(key);
    await this.key_up(key);
  }

  async finger_down(selector, text = "") {
    const point = await this.run((selector, text) => {
      const element = [...document.querySelectorAll(selector)].find(it => it.textContent.includes(text));
      const { x, y, width, height } = element.getBoundingClientRect();
      return { x: x + width / 2, y: y + height / 2 };
    }, selector, text);

    await this.ask("Input.dispatchTouchEvent", { type: "touchStart", touchPoints: [point] });
  }

  finger_up() { return this.ask("Input.dispatchTouchEvent", { type: "touchEnd", touchPoints: [] }); }

  async tap(selector, text) {
    await this.finger_down(selector, text);
    await this.finger_up();
  }
}
