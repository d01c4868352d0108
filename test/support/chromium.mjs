// Drives the built site in Chromium, for what a page test can't do. Places are in tile widths.
import { spawn } from "node:child_process";
import { once } from "node:events";
import { mkdtemp, readFile, rm } from "node:fs/promises";
import { createServer } from "node:http";
import { tmpdir } from "node:os";
import { extname, join } from "node:path";

const types = {
  ".css": "text/css",
  ".html": "text/html",
  ".js": "text/javascript",
  ".wasm": "application/wasm",
};

async function serve(request, response) {
  const path = new URL(request.url, "http://site").pathname.replace(/\/$/, "/index.html");
  const body = await readFile(join(process.env.SITE, path)).catch(() => null);
  response.writeHead(body ? 200 : 404, { "content-type": types[extname(path)] ?? "text/plain" });
  response.end(body);
}

// Gives a function that sends one command of the DevTools protocol, and waits for its answer.
function connect(chromium) {
  const waiting = new Map();
  let lastId = 0, unread = "";
  chromium.stdio[4].setEncoding("utf8").on("data", text => {
    const messages = (unread + text).split("\0");
    unread = messages.pop();
    for (const message of messages.map(it => JSON.parse(it))) waiting.get(message.id)?.(message);
  });

  return (method, params, sessionId) => new Promise((resolve, reject) => {
    waiting.set(++lastId, ({ result, error }) => {
      if (error) reject(new Error(`${method}: ${error.message}`));
      else resolve(result);
    });
    chromium.stdio[3].write(JSON.stringify({ id: lastId, method, params, sessionId }) + "\0");
  });
}

// Calls `play` with a function that opens a tab at an address.
export async function withChromium(play) {
  const server = createServer(serve).listen(0, "127.0.0.1");
  const profile = await mkdtemp(join(tmpdir(), "mosaic-"));

  // Chromium refuses to run as root with its sandbox on.
  const asRoot = process.getuid() == 0 ? ["--no-sandbox"] : [];
  const chromium = spawn(
    process.env.CHROME_PATH ?? "chromium",
    ["--headless", "--remote-debugging-pipe", `--user-data-dir=${profile}`, ...asRoot],
    { stdio: ["ignore", "ignore", "ignore", "pipe", "pipe"], timeout: 300_000 },
  );
  const exited = once(chromium, "exit");
  const send = connect(chromium);
  const open = async address => {
    const { targetId } = await send("Target.createTarget", { url: "about:blank", newWindow: true });
    const { sessionId } = await send("Target.attachToTarget", { targetId, flatten: true });
    const origin = `http://127.0.0.1:${server.address().port}`;
    const tab = new Tab((method, params) => send(method, params, sessionId), origin);
    const screen = { width: 1280, height: 800, deviceScaleFactor: 1, mobile: false };
    await tab.send("Emulation.setDeviceMetricsOverride", screen);
    await tab.visit(address);
    return tab;
  };

  try {
    await Promise.race([play(open), exited.then(() => Promise.reject(Error("Chromium stopped")))]);
  } finally {
    chromium.kill();
    await exited;
    server.close();
    await rm(profile, { recursive: true, maxRetries: 10 });
  }
}

const masks = { left: 1, right: 2, middle: 4 };

class Tab {
  pixel = { x: 0, y: 0 };
  held = new Set();

  constructor(send, origin) {
    Object.assign(this, { send, origin });
  }

  // Calls a function in the page.
  async run(code, ...values) {
    const { result, exceptionDetails } = await this.send("Runtime.evaluate", {
      expression: `(${code})(...${JSON.stringify(values)})`,
      awaitPromise: true,
      returnByValue: true,
    });
    if (exceptionDetails) throw new Error(result.description);
    return result.value;
  }

  async visit(address) {
    await this.send("Page.navigate", { url: this.origin + address });
    while (!await this.run(() => document.querySelector(".floor") != null)) await this.frame();
  }

  frame() {
    return this.run(() => new Promise(requestAnimationFrame));
  }

  // Presses a button by its label, and leaves the pointer where it is.
  async click(label) {
    await this.run(label => {
      [...document.querySelectorAll("button")]
        .find(it => (it.ariaLabel ?? it.textContent.trim()) == label)
        .click();
    }, label);
    await this.frame();
  }

  async mouse(type, button) {
    const buttons = [...this.held].reduce((sum, it) => sum + masks[it], 0);
    await this.send("Input.dispatchMouseEvent", { type, ...this.pixel, button, buttons });
    await this.frame();
  }

  // Moves to a place in the frame of the floor or the plan, which is 42 wide.
  async pointAt(x, y, selector = ".floor") {
    const box = await this.run(it => {
      return document.querySelector(it).getBoundingClientRect().toJSON();
    }, selector);
    this.pixel = { x: box.x + x * box.width / 42, y: box.y + y * box.height / 42 };
    await this.mouse("mouseMoved", [...this.held][0] ?? "none");
  }

  down(button) {
    this.held.add(button);
    return this.mouse("mousePressed", button);
  }

  up(button) {
    this.held.delete(button);
    return this.mouse("mouseReleased", button);
  }

  // The number of tiles chalked, the view's top left corner, and the lamp's place.
  state() {
    return this.run(() => {
      const numbers = text => text.match(/[\d.]+/g).map(it => Math.round(it * 10) / 10);
      const lamp = document.querySelector("svg > g:has(.lamp)");
      return {
        chalked: parseInt(document.querySelector(".chalk-count p").textContent),
        corner: numbers(lamp.parentNode.getAttribute("viewBox")).slice(0, 2),
        lamp: numbers(lamp.getAttribute("transform")),
      };
    });
  }
}
