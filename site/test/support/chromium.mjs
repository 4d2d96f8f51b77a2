// What the scripts share: a plain file host for the built site, and a Chromium to open it in.
import assert from "node:assert/strict";
import { spawn } from "node:child_process";
import { once } from "node:events";
import { mkdtempSync, readFileSync, rmSync } from "node:fs";
import { createServer } from "node:http";
import { tmpdir } from "node:os";
import { extname, join } from "node:path";
import { setTimeout as sleep } from "node:timers/promises";

const types = { ".html": "text/html", ".js": "text/javascript", ".svg": "image/svg+xml" };

// Nothing is served outside the folder, and each request that fails is noted.
export async function host(folder) {
  const missed = [];
  const server = createServer((request, response) => {
    const path = new URL(request.url, "http://host").pathname;
    try {
      assert(path.startsWith(folder));
      const name = path.slice(folder.length) || "index.html";
      const body = readFileSync(join(process.env.SITE, name));
      response.writeHead(200, { "content-type": types[extname(name)] ?? "text/plain" }).end(body);
    } catch {
      missed.push(path);
      response.writeHead(404).end();
    }
  });

  await once(server.listen(0, "127.0.0.1").unref(), "listening");
  return { origin: `http://127.0.0.1:${server.address().port}`, missed };
}

const profile = mkdtempSync(join(tmpdir(), "society-"));
const flags = ["--headless", "--remote-debugging-pipe", `--user-data-dir=${profile}`];
if (process.env.STET_NO_BROWSER_SANDBOX) flags.push("--no-sandbox");
const chromium = spawn(process.env.CHROME_PATH ?? "chromium", flags, {
  stdio: ["ignore", "ignore", "ignore", "pipe", "pipe"],
  detached: true,
  timeout: 300_000,
});

// Each DevTools message is JSON that ends with a zero byte.
const replies = [];
let unread = "";
chromium.stdio[4].setEncoding("utf8").on("data", (text) => {
  const messages = (unread + text).split("\0");
  unread = messages.pop();
  for (const message of messages.map((it) => JSON.parse(it))) replies[message.id]?.(message);
});

async function send(method, params, sessionId) {
  const { result, error } = await new Promise((resolve) => {
    const id = replies.push(resolve) - 1;
    chromium.stdio[3].write(JSON.stringify({ id, method, params, sessionId }) + "\0");
  });

  if (error) throw new Error(`${method}: ${error.message}`);
  return result;
}

// Each tab has storage of its own, as another browser would.
export async function openTab(url) {
  const { browserContextId } = await send("Target.createBrowserContext");
  await send("Browser.grantPermissions", {
    browserContextId,
    permissions: ["clipboardReadWrite", "clipboardSanitizedWrite"],
  });

  const { targetId } = await send("Target.createTarget", { url, browserContextId });
  const { sessionId } = await send("Target.attachToTarget", { targetId, flatten: true });

  // Gives the expression's value as soon as that's truthy. It may throw while the page loads.
  async function waitFor(expression) {
    const params = { expression, awaitPromise: true, returnByValue: true, userGesture: true };
    for (let tries = 0; tries < 300; tries++) {
      const reply = await send("Runtime.evaluate", params, sessionId).catch(() => {});
      if (reply?.result.value) return reply.result.value;
      await sleep(100);
    }

    throw new Error(`At ${url}, this never came true: ${expression}`);
  }

  const shows = (text) => waitFor(`document.body.textContent.includes(${JSON.stringify(text)})`);

  async function click(...labels) {
    for (const label of labels) {
      await waitFor(`[...document.querySelectorAll("a, button, input, [role=button]")]
        .filter((it) => (it.ariaLabel ?? it.textContent) === ${JSON.stringify(label)} && !it.disabled)
        .map((it) => it.dispatchEvent(new MouseEvent("click", { bubbles: true, cancelable: true })))
        .length === 1`);
    }
  }

  async function print(paper) {
    const { data } = await send("Page.printToPDF", paper, sessionId);
    return Buffer.from(data, "base64");
  }

  const close = () => send("Target.disposeBrowserContext", { browserContextId });

  return { waitFor, shows, click, print, close };
}

// The whole group is ended, since its helpers would go on writing the profile as it's removed.
export async function quit() {
  process.kill(-chromium.pid, "SIGKILL");
  await once(chromium, "close");
  rmSync(profile, { recursive: true, force: true, maxRetries: 10 });
}
