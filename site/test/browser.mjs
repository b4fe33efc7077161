// Opens the built site in Chromium, with ear.js listening to it.
import { spawn } from "node:child_process";
import { once } from "node:events";
import { mkdtempSync, readFileSync, rmSync } from "node:fs";
import { readFile } from "node:fs/promises";
import { createServer } from "node:http";
import { tmpdir } from "node:os";
import { extname, join } from "node:path";

const ear = readFileSync(new URL("ear.js", import.meta.url), "utf8");
const types = { ".html": "text/html", ".js": "text/javascript", ".css": "text/css" };

async function serve(folder) {
  const server = createServer(async (request, response) => {
    const path = new URL(request.url, "http://site").pathname;
    const file = join(folder, path === "/" ? "index.html" : path);
    const body = await readFile(file).catch(() => null);
    response.writeHead(body ? 200 : 404, { "content-type": types[extname(file)] ?? "" }).end(body);
  });

  await once(server.listen(0, "127.0.0.1"), "listening");
  return server;
}

// Returns a function that sends Chromium a DevTools command, and waits for its result.
function connect(chromium) {
  const waiting = new Map();
  let lastId = 0;
  let pieces = [];
  chromium.stdio[4].setEncoding("utf8").on("data", (text) => {
    const [first, ...others] = text.split("\0");
    pieces.push(first);
    for (const next of others) {
      const { id, result, error } = JSON.parse(pieces.join(""));
      pieces = [next];
      if (error) waiting.get(id)?.reject(new Error(error.message));
      else waiting.get(id)?.resolve(result);
    }
  });

  chromium.on("exit", () => waiting.forEach(({ reject }) => reject(new Error("Chromium ended."))));
  return (method, params, sessionId) =>
    new Promise((resolve, reject) => {
      waiting.set(++lastId, { resolve, reject });
      chromium.stdio[3].write(JSON.stringify({ id: lastId, method, params, sessionId }) + "\0");
    });
}

export async function startBrowser(site) {
  const server = await serve(site);
  const profile = mkdtempSync(join(tmpdir(), "bells-"));
  const flags = ["--headless", "--remote-debugging-pipe", `--user-data-dir=${profile}`];

  // Chromium won't start as root with its sandbox.
  if (process.getuid?.() === 0) flags.push("--no-sandbox");
  const chromium = spawn(process.env.CHROME_PATH || "chromium", flags, {
    stdio: ["ignore", "ignore", "ignore", "pipe", "pipe"],
  });

  await once(chromium, "spawn");
  const send = connect(chromium);
  return {
    open: (path) => openTab(send, `http://127.0.0.1:${server.address().port}${path}`),
    async stop() {
      await Promise.allSettled([once(chromium, "exit"), send("Browser.close")]);
      server.close();
      rmSync(profile, { recursive: true, maxRetries: 5 });
    },
  };
}

const decode = (text) => new Float32Array(Uint8Array.from(Buffer.from(text, "base64")).buffer);

// Each tab has storage of its own.
async function openTab(send, url) {
  const { browserContextId } = await send("Target.createBrowserContext");
  const { targetId } = await send("Target.createTarget", { url: "about:blank", browserContextId });
  const { sessionId } = await send("Target.attachToTarget", { targetId, flatten: true });
  await send("Page.enable", {}, sessionId);
  await send("Page.addScriptToEvaluateOnNewDocument", { source: ear }, sessionId);
  await send("Page.navigate", { url }, sessionId);

  // Calls a function in the page.
  async function run(work, ...args) {
    const expression = `(${work})(...${JSON.stringify(args)})`;
    const options = { expression, awaitPromise: true, returnByValue: true };
    const { result, exceptionDetails } = await send("Runtime.evaluate", options, sessionId);
    if (exceptionDetails) throw new Error(result.description);
    return result.value;
  }

  await run(async () => {
    while (!document.querySelector("button")) await new Promise((done) => setTimeout(done, 10));
  });

  return {
    run,
    wait: (milliseconds) => run((time) => ear.wait(time), milliseconds),
    click: (label) =>
      run(async (name) => {
        const controls = [...document.querySelectorAll("button, label")];
        controls.find((it) => (it.ariaLabel ?? it.textContent.trim()) === name).click();
        await ear.wait(0);
      }, label),

    slide: (label, value) =>
      run(async (name, position) => {
        const slider = document.querySelector(`input[aria-label="${name}"]`);
        slider.value = position;
        slider.dispatchEvent(new Event("input", { bubbles: true }));
        await ear.wait(0);
      }, label, value),
    texts: (selector) =>
      run((it) => [...document.querySelectorAll(it)].map((found) => found.textContent), selector),

    // `key` is what the key gives in the keyboard's layout, and `code` names its place.
    async press(key, code, modifiers = 0) {
      for (const type of ["keyDown", "keyUp"]) {
        await send("Input.dispatchKeyEvent", { type, key, code, modifiers }, sessionId);
      }

      await run(() => ear.wait(0));
    },

    // Closes the tab, and returns all the sound that it made.
    async endRecording() {
      const { rate, left, right } = await run(() => ear.endRecording());
      await send("Target.disposeBrowserContext", { browserContextId });
      return { rate, left: decode(left), right: decode(right) };
    },
  };
}
