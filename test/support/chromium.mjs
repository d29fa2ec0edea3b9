// Serves the built site, and opens it in a Chromium of its own.
import { spawn } from "node:child_process";
import { once } from "node:events";
import { mkdtemp, readFile, rm } from "node:fs/promises";
import { createServer } from "node:http";
import { tmpdir } from "node:os";
import { extname, join } from "node:path";

const contentTypes = { ".html": "text/html", ".js": "text/javascript", ".css": "text/css" };
const timeLimitMs = 300_000;

async function serveSite() {
  const server = createServer(async (request, response) => {
    const { pathname } = new URL(request.url, "http://127.0.0.1");
    const file = join(process.env.SITE, pathname === "/" ? "index.html" : pathname);
    const body = await readFile(file).catch(() => null);
    const type = contentTypes[extname(file)] ?? "application/octet-stream";
    response.writeHead(body ? 200 : 404, { "content-type": type }).end(body);
  });
  await once(server.listen(0, "127.0.0.1"), "listening");
  return server;
}

function startChromium(profile) {
  const flags = ["--headless", "--remote-debugging-pipe", `--user-data-dir=${profile}`];
  flags.push("--blink-settings=primaryHoverType=2,availableHoverTypes=2"); // It has a mouse.
  if (process.env.STET_NO_BROWSER_SANDBOX === "1") flags.push("--no-sandbox");
  return spawn(process.env.CHROME_PATH ?? "chromium", [...flags, "--disable-background-networking"], {
    stdio: ["ignore", "ignore", "ignore", "pipe", "pipe"],
    timeout: timeLimitMs,
  });
}

// Returns a function that makes one DevTools call. On the pipes, each message ends with a zero byte.
function connect(chromium, onEvent) {
  const calls = [];
  let unread = "";
  chromium.stdio[4].setEncoding("utf8").on("data", (text) => {
    const messages = (unread + text).split("\0");
    unread = messages.pop();
    for (const { id, result, error, method, params } of messages.map((it) => JSON.parse(it))) {
      if (method) onEvent(method, params);
      else if (error) calls[id]?.reject(new Error(error.message));
      else calls[id]?.resolve(result);
    }
  });
  chromium.on("exit", () => calls.forEach((call) => call.reject(new Error("Chromium stopped"))));
  return (method, params, sessionId) =>
    new Promise((resolve, reject) => {
      const id = calls.push({ resolve, reject }) - 1;
      chromium.stdio[3].write(JSON.stringify({ id, method, params, sessionId }) + "\0");
    });
}

// Runs `steps` inside the page, where it can use nothing from its own file, and returns its result.
// It can move the real pointer, by `moveMouse(JSON.stringify({ x, y }))`.
export async function runInPage({ address, width, height }, steps) {
  const server = await serveSite();
  const profile = await mkdtemp(join(tmpdir(), "marmoset-"));
  const chromium = startChromium(profile);
  const closed = once(chromium, "close");
  try {
    const call = connect(chromium, (method, params) => {
      if (method !== "Runtime.bindingCalled") return;
      callTab("Input.dispatchMouseEvent", { type: "mouseMoved", ...JSON.parse(params.payload) });
    });
    const { targetId } = await call("Target.createTarget", { url: "about:blank" });
    const { sessionId } = await call("Target.attachToTarget", { targetId, flatten: true });
    const callTab = (method, params) => call(method, params, sessionId);
    const screen = { width, height, deviceScaleFactor: 1, mobile: false };
    await callTab("Emulation.setDeviceMetricsOverride", screen);
    await callTab("Page.navigate", { url: `http://127.0.0.1:${server.address().port}${address}` });
    await callTab("Runtime.enable");
    await callTab("Runtime.addBinding", { name: "moveMouse" });
    const { result, exceptionDetails } = await callTab("Runtime.evaluate", {
      expression: `(${steps})()`,
      awaitPromise: true,
      returnByValue: true,
    });
    if (exceptionDetails) throw new Error(`${address}: ${exceptionDetails.exception.description}`);
    return result.value;
  } finally {
    chromium.kill();
    await closed;
    server.close();
    await rm(profile, { recursive: true, force: true, maxRetries: 10 });
  }
}
