// Serves the built site, and opens it in a Chromium of its own.
import { spawn } from "node:child_process";
import { EventEmitter, once } from "node:events";
import { mkdir, mkdtemp, readFile, rm, writeFile } from "node:fs/promises";
import { createServer } from "node:http";
import { tmpdir } from "node:os";
import { extname, join } from "node:path";

const contentTypes = { ".html": "text/html", ".js": "text/javascript", ".css": "text/css" };
const timeLimitMs = 300_000;

async function serveSite() {
  const server = createServer(async (request, response) => {
    const { pathname } = new URL(request.url, "http://127.0.0.1");
    const file = join(process.env.SITE, pathname === "/" ? "index.html" : pathname);
    const body = await readFile(file).catch(() => null);
    const type = contentTypes[extname(file)] ?? "application/octet-stream";
    response.writeHead(body ? 200 : 404, { "content-type": type }).end(body);
  });
  await once(server.listen(0, "127.0.0.1"), "listening");
  return server;
}

function startChromium(profile) {
  const flags = ["--headless", "--remote-debugging-pipe", `--user-data-dir=${profile}`];
  flags.push("--blink-settings=primaryHoverType=2,availableHoverTypes=2"); // It has a mouse.
  if (process.env.STET_NO_BROWSER_SANDBOX === "1") flags.push("--no-sandbox");
  return spawn(process.env.CHROME_PATH ?? "chromium", [...flags, "--disable-background-networking"], {
    stdio: ["ignore", "ignore", "ignore", "pipe", "pipe"],
    timeout: timeLimitMs,
  });
}

// Returns a function that makes one DevTools call. On the pipes, each message ends with a zero byte.
function connect(chromium, onEvent) {
  const calls = [];
  let unread = "";
  chromium.stdio[4].setEncoding("utf8").on("data", (text) => {
    const messages = (unread + text).split("\0");
    unread = messages.pop();
    for (const { id, result, error, method, params, sessionId } of messages.map((it) => JSON.parse(it))) {
      if (method) onEvent(method, params, sessionId);
      else if (error) calls[id]?.reject(new Error(error.message));
      else calls[id]?.resolve(result);
    }
  });
  chromium.on("exit", () => calls.forEach((call) => call.reject(new Error("Chromium stopped"))));
  return (method, params, sessionId) =>
    new Promise((resolve, reject) => {
      const id = calls.push({ resolve, reject }) - 1;
      chromium.stdio[3].write(JSON.stringify({ id, method, params, sessionId }) + "\0");
    });
}

// Calls `use` with a function that opens a blank tab. The tabs share one new profile, which has
// these of Chromium's preferences.
export async function withChromium(preferences, use) {
  const server = await serveSite();
  const profile = await mkdtemp(join(tmpdir(), "marmoset-"));
  await mkdir(join(profile, "Default"));
  await writeFile(join(profile, "Default", "Preferences"), JSON.stringify(preferences));
  const chromium = startChromium(profile);
  const closed = once(chromium, "close");
  const events = new EventEmitter();
  const call = connect(chromium, (method, params, sessionId) => events.emit(`${sessionId} ${method}`, params));

  async function openTab({ width, height, isTouch = false }) {
    const { targetId } = await call("Target.createTarget", { url: "about:blank", newWindow: true });
    const { sessionId } = await call("Target.attachToTarget", { targetId, flatten: true });
    const tab = {
      origin: `http://127.0.0.1:${server.address().port}`,
      call: (method, params) => call(method, params, sessionId),
      on: (method, listener) => events.on(`${sessionId} ${method}`, listener),
      resize: (width, height) =>
        tab.call("Emulation.setDeviceMetricsOverride", { width, height, deviceScaleFactor: 1, mobile: isTouch }),

      // Runs `steps` inside the page, where it can use nothing from its own file, and returns its result.
      async run(steps, ...args) {
        const expression = `(${steps})(...${JSON.stringify(args)})`;
        const { result, exceptionDetails } =
          await tab.call("Runtime.evaluate", { expression, awaitPromise: true, returnByValue: true });
        if (exceptionDetails) throw new Error(exceptionDetails.exception.description);
        return result.value;
      },
    };
    await tab.resize(width, height);
    if (isTouch) await tab.call("Emulation.setTouchEmulationEnabled", { enabled: true });
    return tab;
  }

  try {
    return await use(openTab);
  } finally {
    chromium.kill();
    await closed;
    server.close();
    await rm(profile, { recursive: true, force: true, maxRetries: 10 });
  }
}
