// Opens the built site in Chromium, for what test_tabs can't set up.
import { spawn } from "node:child_process";
import { once } from "node:events";
import { mkdtempSync, rmSync } from "node:fs";
import { readFile } from "node:fs/promises";
import { createServer } from "node:http";
import { tmpdir } from "node:os";
import { extname, join } from "node:path";
import { setTimeout as sleep } from "node:timers/promises";

const types = { ".html": "text/html", ".js": "text/javascript", ".css": "text/css" };

async function serve(site) {
  const server = createServer(async (request, response) => {
    const path = new URL(request.url, "http://site").pathname.replace(/\/$/, "/index.html");
    const body = await readFile(join(site, path)).catch(() => null);
    response.writeHead(body ? 200 : 404, { "content-type": types[extname(path)] ?? "text/plain" });
    response.end(body);
  });

  await once(server.listen(0, "127.0.0.1"), "listening");
  return server.unref();
}

// Gives a function that sends one command of the DevTools protocol, and waits for its answer.
function connect(browser) {
  const waiting = new Map();
  let unread = "";
  browser.stdio[4].setEncoding("utf8").on("data", (text) => {
    const messages = (unread + text).split("\0");
    unread = messages.pop();
    for (const message of messages.map(JSON.parse)) waiting.get(message.id)?.(message);
  });

  return async (method, params, sessionId) => {
    const id = waiting.size + 1;
    browser.stdio[3].write(JSON.stringify({ id, method, params, sessionId }) + "\0");
    const { result, error } = await new Promise((resolve) => waiting.set(id, resolve));
    if (error) throw new Error(`${method}: ${error.message}`);
    return result;
  };
}

class Tab {
  constructor(send, origin) {
    Object.assign(this, { send, origin });
  }

  // Calls a function in the page.
  async run(code, ...values) {
    const { result, exceptionDetails } = await this.send("Runtime.evaluate", {
      expression: `(${code})(...${JSON.stringify(values)})`,
      awaitPromise: true,
      returnByValue: true,
    });

    if (exceptionDetails) throw new Error(exceptionDetails.exception.description);
    return result.value;
  }

  async waitFor(selector) {
    for (let tries = 0; tries < 600; tries++) {
      if (await this.run((wanted) => document.querySelector(wanted) != null, selector)) return;
      await sleep(100);
    }

    throw new Error(`nothing matches ${selector}`);
  }

  // `ready` selects something that the page shows once it has read its address.
  async visit(query, ready) {
    await this.send("Page.navigate", { url: `${this.origin}/?${query}` });
    await this.waitFor(ready);
  }

  // This moves neither the pointer nor the focus, which would change how the control looks.
  async press(selector) {
    await this.waitFor(selector);
    await this.run((wanted) => document.querySelector(wanted).click(), selector);
  }

  // Gives the relative luminance at any x and y of the window, once every transition has ended.
  async picture() {
    await this.run(async () => {
      do await new Promise(requestAnimationFrame);
      while (document.getAnimations().some((animation) => animation.playState == "running"));
    });

    const { data } = await this.send("Page.captureScreenshot");
    const [width, encoded] = await this.run(async (png) => {
      const image = await createImageBitmap(new Blob([Uint8Array.from(atob(png), (c) => c.charCodeAt(0))]));
      const pen = new OffscreenCanvas(image.width, image.height).getContext("2d");
      pen.drawImage(image, 0, 0);
      const reader = new FileReader();
      reader.readAsDataURL(new Blob([pen.getImageData(0, 0, image.width, image.height).data]));
      await new Promise((resolve) => (reader.onload = resolve));
      return [image.width, reader.result.split(",")[1]];
    }, data);

    const bytes = Buffer.from(encoded, "base64");
    const linear = (at) => (bytes[at] / 255) ** 2.2;
    const luminance = (at) => 0.2126 * linear(at) + 0.7152 * linear(at + 1) + 0.0722 * linear(at + 2);
    return (x, y) => luminance(4 * (y * width + x));
  }
}

// Runs `steps` with a tab in a fresh profile.
export async function withTab(steps) {
  const server = await serve(process.env.SITE);
  const profile = mkdtempSync(join(tmpdir(), "no-vacancy-"));
  const flags = ["--headless", "--remote-debugging-pipe", `--user-data-dir=${profile}`];
  if (process.env.STET_NO_BROWSER_SANDBOX) flags.push("--no-sandbox");
  const browser = spawn(process.env.CHROME_PATH ?? "chromium", flags, {
    stdio: ["ignore", "ignore", "ignore", "pipe", "pipe"],
  });

  const send = connect(browser);
  try {
    const { targetId } = await send("Target.createTarget", { url: "about:blank" });
    const { sessionId } = await send("Target.attachToTarget", { targetId, flatten: true });
    const origin = `http://127.0.0.1:${server.address().port}`;
    await steps(new Tab((method, params) => send(method, params, sessionId), origin));
  } finally {
    send("Browser.close");
    await once(browser, "exit");
    rmSync(profile, { recursive: true, force: true, maxRetries: 10 });
  }
}
