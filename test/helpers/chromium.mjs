// Opens the built site in Chromium, by its DevTools pipe.
import { spawn } from "node:child_process";
import { once } from "node:events";
import { existsSync, mkdtempSync, readFileSync } from "node:fs";
import { rm } from "node:fs/promises";
import { createServer } from "node:http";
import { tmpdir } from "node:os";
import { extname, join } from "node:path";

const timeLimitMs = 300_000;
const contentTypes = { ".html": "text/html", ".js": "text/javascript", ".css": "text/css" };

function serveFile(request, response) {
  const path = request.url.split("?")[0];
  const file = join(process.env.SITE, path === "/" ? "index.html" : join("/", path));
  if (!existsSync(file)) return response.writeHead(404).end();
  response.setHeader("content-type", contentTypes[extname(file)] ?? "application/octet-stream");
  response.end(readFileSync(file));
}

function launch(profile) {
  const flags = [
    "--headless",
    "--remote-debugging-pipe",
    "--disable-background-networking",
    "--enable-unsafe-webgpu",
    "--use-webgpu-adapter=swiftshader",
    "--enable-features=Vulkan",
    "--use-vulkan=swiftshader",
    "--use-angle=swiftshader",
    `--user-data-dir=${profile}`,
  ];

  // This is the setting that Stet's own page tests go by.
  if (process.env.STET_NO_BROWSER_SANDBOX === "1") flags.push("--no-sandbox");
  return spawn(process.env.CHROME_PATH ?? "chromium", flags, {
    stdio: ["ignore", "ignore", "ignore", "pipe", "pipe"],
    timeout: timeLimitMs,
  });
}

// Returns a function that sends one command, and waits for its result.
function connect(browser) {
  const waiting = new Map();
  let unread = "";
  browser.stdio[4].setEncoding("utf8").on("data", (text) => {
    const messages = (unread + text).split("\0");
    unread = messages.pop();
    for (const reply of messages.map((json) => JSON.parse(json))) waiting.get(reply.id)?.(reply);
  });

  browser.on("exit", () => waiting.forEach((answer) => answer({ error: "Chromium stopped" })));
  return async (method, params, sessionId) => {
    const id = waiting.size + 1;
    browser.stdio[3].write(JSON.stringify({ id, method, params, sessionId }) + "\0");
    const reply = await new Promise((answer) => waiting.set(id, answer));
    const failure = reply.error ?? reply.result.exceptionDetails;
    if (failure) throw new Error(`${method}: ${JSON.stringify(failure)}`);
    return reply.result;
  };
}

// Runs `prepare` in the page before any of its own code, and then returns what `play` does there.
export async function visit(path, prepare, play) {
  const server = createServer(serveFile).listen(0, "127.0.0.1");
  await once(server, "listening");
  const profile = mkdtempSync(join(tmpdir(), "thunder-"));
  const browser = launch(profile);
  const stopped = once(browser, "exit");
  const send = connect(browser);
  try {
    const { targetId } = await send("Target.createTarget", { url: "about:blank" });
    const { sessionId } = await send("Target.attachToTarget", { targetId, flatten: true });
    const tell = (method, params) => send(method, params, sessionId);
    const evaluate = async (expression) => {
      const call = { expression, awaitPromise: true, returnByValue: true };
      return (await tell("Runtime.evaluate", call)).result.value;
    };

    const screen = { width: 160, height: 100, deviceScaleFactor: 1, mobile: false };
    await tell("Emulation.setDeviceMetricsOverride", screen);
    await tell("Page.enable");
    await tell("Page.addScriptToEvaluateOnNewDocument", { source: `(${prepare})()` });
    await tell("Page.navigate", { url: `http://127.0.0.1:${server.address().port}${path}` });
    while ((await evaluate("location.href")) === "about:blank");
    return await evaluate(`(${play})()`);
  } finally {
    // Chromium shuts down in good order when its pipe closes.
    browser.stdio[3].end();
    await stopped;
    server.close();
    await rm(profile, { recursive: true, force: true, maxRetries: 10 });
  }
}
