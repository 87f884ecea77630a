// Drives the built site in Chromium, for what a page test can't do: turn on forced colors, and see
// what's drawn.
import { spawn } from "node:child_process";
import { once } from "node:events";
import { existsSync, mkdtempSync, readFileSync, rmSync } from "node:fs";
import { createServer } from "node:http";
import { tmpdir } from "node:os";
import { delimiter, extname, join } from "node:path";

const contentTypes = { ".html": "text/html", ".js": "text/javascript", ".svg": "image/svg+xml" };

async function serve(folder) {
  const server = createServer((request, response) => {
    const path = new URL(request.url, "http://127.0.0.1").pathname;
    const file = join(folder, path === "/" ? "index.html" : path);
    if (!existsSync(file)) return response.writeHead(404).end();
    response.writeHead(200, { "content-type": contentTypes[extname(file)] ?? "text/plain" });
    response.end(readFileSync(file));
  });
  await once(server.listen(0, "127.0.0.1"), "listening");
  return server;
}

function findChromium() {
  const onPath = ["chromium", "chromium-browser", "google-chrome"]
    .flatMap(name => process.env.PATH.split(delimiter).map(folder => join(folder, name)));
  const found = process.env.CHROME || process.env.CHROME_PATH || onPath.find(existsSync);
  if (!found) throw new Error("Put Chromium on the PATH, or name it in CHROME_PATH.");
  return found;
}

// Returns a function that makes one call of the DevTools protocol.
function connect(browser) {
  const waiting = new Map();
  let lastId = 0, unread = "";
  browser.stdio[4].setEncoding("utf8").on("data", chunk => {
    const messages = (unread + chunk).split("\0");
    unread = messages.pop();
    for (const reply of messages.map(text => JSON.parse(text))) waiting.get(reply.id)?.(reply);
  });

  return (method, params = {}, sessionId) => new Promise((resolve, reject) => {
    const id = ++lastId;
    waiting.set(id, ({ error, result }) => error ? reject(Error(error.message)) : resolve(result));
    browser.stdio[3].write(JSON.stringify({ id, method, params, sessionId }) + "\0");
  });
}

class Tab {
  constructor(send, origin) { Object.assign(this, { send, origin }); }

  // Calls a function in the page, where it can use nothing but its arguments.
  async run(code, ...values) {
    const { result, exceptionDetails } = await this.send("Runtime.evaluate", {
      expression: `(${code})(...${JSON.stringify(values)})`,
      awaitPromise: true,
      returnByValue: true,
    });
    if (exceptionDetails) throw new Error(exceptionDetails.exception.description);
    return result.value;
  }

  // Opens a step of the form, with this family already saved.
  async open(step, family) {
    const source = `localStorage.setItem("family", ${JSON.stringify(JSON.stringify(family))})`;
    const script = await this.send("Page.addScriptToEvaluateOnNewDocument", { source });
    await this.send("Page.navigate", { url: `${this.origin}/?step=${step}` });
    await this.run(async () => {
      while (!document.querySelector("#step-title")) await new Promise(requestAnimationFrame);
    });
    await this.send("Page.removeScriptToEvaluateOnNewDocument", script);
  }

  async press(key) {
    for (const type of ["rawKeyDown", "keyUp"]) {
      await this.send("Input.dispatchKeyEvent", { type, key, code: key });
    }

    await this.run(() => new Promise(requestAnimationFrame));
  }

  resize(width, height) {
    const metrics = { width, height, deviceScaleFactor: 1, mobile: false };
    return this.send("Emulation.setDeviceMetricsOverride", metrics);
  }

  emulate({ media = "screen", theme = "light", isForced = false }) {
    const features = [
      { name: "prefers-color-scheme", value: theme },
      { name: "forced-colors", value: isForced ? "active" : "none" },
      { name: "prefers-reduced-motion", value: "reduce" },
    ];
    return this.send("Emulation.setEmulatedMedia", { media, features });
  }
}

// A script goes on after a fault, so that it reports them all.
export function check(isRight, fault) {
  if (isRight) return;
  console.error(fault);
  process.exitCode = 1;
}

export async function withTab(steps) {
  const profile = mkdtempSync(join(tmpdir(), "ski-club-"));
  const flags = ["--headless", "--hide-scrollbars", "--remote-debugging-pipe"];
  if (process.env.STET_NO_BROWSER_SANDBOX === "1") flags.push("--no-sandbox");
  const browser = spawn(findChromium(), [...flags, `--user-data-dir=${profile}`], {
    stdio: ["ignore", "ignore", "ignore", "pipe", "pipe"],
  });
  const exited = once(browser, "exit");
  const server = (await serve(process.env.SITE)).unref();
  const call = connect(browser);
  try {
    const { targetId } = await call("Target.createTarget", { url: "about:blank" });
    const { sessionId } = await call("Target.attachToTarget", { targetId, flatten: true });
    const origin = `http://127.0.0.1:${server.address().port}`;
    const tab = new Tab((method, params) => call(method, params, sessionId), origin);
    await tab.send("Page.enable");
    await tab.send("Emulation.setFocusEmulationEnabled", { enabled: true });
    await steps(tab);
  } finally {
    call("Browser.close");
    await exited;
    rmSync(profile, { recursive: true, maxRetries: 5 });
  }
}
