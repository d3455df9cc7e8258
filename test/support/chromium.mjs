// Serves the built site, whose folder is SITE, and opens it in a new Chromium.
import assert from "node:assert/strict";
import { spawn } from "node:child_process";
import { once } from "node:events";
import { mkdtemp, readFile, rm } from "node:fs/promises";
import { createServer } from "node:http";
import { tmpdir } from "node:os";
import { join } from "node:path";

// This runs in the page, and leaves what every script needs there as `helpers`.
function addHelpers() {
  const button = text => [...document.querySelectorAll("button")].find(it => it.innerText == text);
  const drawn = () => new Promise(done => requestAnimationFrame(() => setTimeout(done)));
  const until = async isReady => { do await drawn(); while (!isReady()); };
  window.helpers = { button, drawn, until };
}

// `steps` gets a page, which can `send` a command of the DevTools protocol, or `run` a function.
export async function withPage(steps) {
  const server = createServer(async (request, response) => {
    const name = request.url == "/" ? "index.html" : request.url;
    response.setHeader("content-type", name.endsWith(".js") ? "text/javascript" : "text/html");
    response.end(await readFile(join(process.env.SITE, name)).catch(() => ""));
  }).listen(0, "127.0.0.1");
  await once(server, "listening");

  const profile = await mkdtemp(join(tmpdir(), "ridership-"));
  const chromium = spawn(
    process.env.CHROME_PATH ?? "chromium",
    ["--headless", "--no-sandbox", "--remote-debugging-pipe", `--user-data-dir=${profile}`],
    { stdio: ["ignore", "ignore", "ignore", "pipe", "pipe"] },
  );

  const exited = once(chromium, "exit");
  const deadline = { signal: AbortSignal.timeout(240_000) };

  // Each message ends in a zero byte.
  let lastId = 0, unread = "";
  chromium.stdio[4].on("data", chunk => {
    const messages = (unread + chunk).split("\0");
    unread = messages.pop();
    for (const message of messages.map(it => JSON.parse(it))) {
      chromium.emit(message.method ?? `reply ${message.id}`, message);
    }
  });
  async function send(method, params, sessionId) {
    chromium.stdio[3].write(JSON.stringify({ id: ++lastId, method, params, sessionId }) + "\0");
    const [reply] = await once(chromium, `reply ${lastId}`, deadline);
    assert.ifError(reply.error ?? reply.result.exceptionDetails);
    return reply.result;
  }

  try {
    const { targetId } = await send("Target.createTarget", { url: "about:blank" });
    const { sessionId } = await send("Target.attachToTarget", { targetId, flatten: true });
    await send("Page.enable", {}, sessionId);
    await send("Browser.setDownloadBehavior", { behavior: "deny" });
    const loaded = once(chromium, "Page.loadEventFired", deadline);
    await send("Page.navigate", { url: `http://127.0.0.1:${server.address().port}/` }, sessionId);
    await loaded;

    const page = {
      send: (method, params) => send(method, params, sessionId),
      async run(code, ...inputs) {
        const expression = `(${code})(...${JSON.stringify(inputs)})`;
        const call = { expression, awaitPromise: true, returnByValue: true, userGesture: true };
        return (await send("Runtime.evaluate", call, sessionId)).result.value;
      },
    };
    await page.run(addHelpers);
    return await steps(page);
  } finally {
    chromium.kill();
    await exited;
    server.close();
    await rm(profile, { recursive: true, force: true, maxRetries: 10 });
  }
}
