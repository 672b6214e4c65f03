// Opens the built site in Chromium, for what a Stet test's tab can't show.
import { spawn } from "node:child_process";
import { mkdtempSync, readFileSync, rmSync } from "node:fs";
import { createServer } from "node:http";
import { tmpdir } from "node:os";
import { join } from "node:path";
import { setTimeout as sleep } from "node:timers/promises";

const patience = 60_000;

// The GPU is drawn in software, which is too slow to keep up with a finger.
const noDrawing = "GPURenderPassEncoder.prototype.draw = () => {}";

function serve(request, response) {
  const name = request.url === "/" ? "index.html" : request.url;
  try {
    const body = readFileSync(join(process.env.SITE, name));
    response.setHeader("content-type", name.endsWith(".js") ? "text/javascript" : "text/html");
    response.end(body);
  } catch {
    response.writeHead(404).end();
  }
}

// Returns a function that sends a command of the DevTools protocol, and gives its answer.
function connect(browser) {
  const waiting = new Map();
  let unread = "", lastId = 0;
  browser.stdio[4].setEncoding("utf8").on("data", (text) => {
    const messages = (unread + text).split("\0");
    unread = messages.pop();
    for (const message of messages.map((json) => JSON.parse(json))) {
      waiting.get(message.id)?.(message);
    }
  });

  return (method, params, sessionId) => new Promise((resolve, reject) => {
    const id = ++lastId;
    const fail = (why) => reject(new Error(`${method}: ${why}`));
    setTimeout(fail, patience, "no answer").unref();
    waiting.set(id, ({ result, error }) => (error ? fail(error.message) : resolve(result)));
    browser.stdio[3].write(JSON.stringify({ id, method, params, sessionId }) + "\0");
  });
}

class Page {
  constructor(send) { this.send = send; }

  async read(expression) {
    const answer = await this.send("Runtime.evaluate", { expression, returnByValue: true, awaitPromise: true });
    if (answer.exceptionDetails) throw new Error(`${expression}: ${answer.result.description}`);
    return answer.result.value;
  }

  async until(expression) {
    const deadline = Date.now() + patience;
    while (!(await this.read(`Boolean(${expression})`))) {
      if (Date.now() > deadline) throw new Error(`never true: ${expression}`);
      await sleep(20);
    }
  }

  // Waits until what has happened so far is on the screen.
  settle() {
    return this.read("new Promise((done) => requestAnimationFrame(() => requestAnimationFrame(done)))");
  }

  async middleOf(selector) {
    await this.until(`document.querySelector('${selector}') && !document.getAnimations().length`);
    const box = await this.read(`document.querySelector('${selector}').getBoundingClientRect().toJSON()`);
    return { x: box.x + box.width / 2, y: box.y + box.height / 2 };
  }

  async press(...keys) {
    for (const key of keys) {
      for (const type of ["keyDown", "keyUp"]) await this.send("Input.dispatchKeyEvent", { type, key });
    }
  }

  // Each finger goes in a straight line, from its first point to its second.
  async touch(...fingers) {
    const steps = 4;
    for (let step = 0; step <= steps; step++) {
      const touchPoints = fingers.map(([from, to], id) => ({
        id,
        x: from.x + ((to.x - from.x) * step) / steps,
        y: from.y + ((to.y - from.y) * step) / steps,
      }));
      await this.send("Input.dispatchTouchEvent", { type: step ? "touchMove" : "touchStart", touchPoints });
    }

    await this.send("Input.dispatchTouchEvent", { type: "touchEnd", touchPoints: [] });
    await this.settle();
  }
}

// Calls `use` with a function that opens the pond in a window of some size, in place of the last.
export async function withChromium(use) {
  const server = createServer(serve);
  await new Promise((listening) => server.listen(0, "127.0.0.1", listening));
  const profile = mkdtempSync(join(tmpdir(), "hungry-edge-"));
  const browser = spawn(process.env.CHROME_PATH ?? process.env.CHROME ?? "chromium", [
    "--headless",
    "--remote-debugging-pipe",
    `--user-data-dir=${profile}`,
    "--enable-unsafe-webgpu",
    "--use-webgpu-adapter=swiftshader",
    "--use-angle=swiftshader",
    "--use-vulkan=swiftshader",
    "--enable-features=Vulkan",
    // Chromium's sandbox doesn't work for root.
    ...(process.getuid() === 0 ? ["--no-sandbox"] : []),
  ], { stdio: ["ignore", "ignore", "ignore", "pipe", "pipe"] });
  const ended = new Promise((resolve) => browser.on("close", resolve));
  const send = connect(browser);

  let targetId;
  async function openPond(width, height, { isPhone = true } = {}) {
    if (targetId) await send("Target.closeTarget", { targetId });
    ({ targetId } = await send("Target.createTarget", { url: "about:blank" }));
    const { sessionId } = await send("Target.attachToTarget", { targetId, flatten: true });
    const page = new Page((method, params) => send(method, params, sessionId));
    await page.send("Emulation.setDeviceMetricsOverride", { width, height, deviceScaleFactor: 1, mobile: isPhone });
    await page.send("Emulation.setTouchEmulationEnabled", { enabled: isPhone, maxTouchPoints: 5 });
    await page.send("Page.enable");
    await page.send("Page.addScriptToEvaluateOnNewDocument", { source: noDrawing });
    await page.send("Page.navigate", { url: `http://127.0.0.1:${server.address().port}/` });

    // The heading has figures once the pond has been drawn.
    await page.until("document.querySelector('.heading dd')");
    return page;
  }

  try {
    await use(openPond);
  } finally {
    browser.kill();
    await ended;
    server.close();
    rmSync(profile, { recursive: true, force: true, maxRetries: 10 });
  }
}
