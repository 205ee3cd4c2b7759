// Plays the built site in Chromium, for the settings that Stet's page tests can't change: forced
// colours, and the browser's font size.
import { spawn } from "node:child_process";
import { mkdtempSync, readFileSync, rmSync } from "node:fs";
import { createServer } from "node:http";
import { tmpdir } from "node:os";
import { extname, join } from "node:path";

const types = { ".html": "text/html", ".js": "text/javascript", ".svg": "image/svg+xml" };

// Runs `play` with a function that opens a tab, and then stops the server and the browser.
export async function withChromium(play) {
  const server = createServer((request, response) => {
    const path = new URL(request.url, "http://site").pathname.replace(/\/$/, "/index.html");
    try {
      const body = readFileSync(join(process.env.SITE, path));
      response.writeHead(200, { "content-type": types[extname(path)] ?? "text/plain" }).end(body);
    } catch {
      response.writeHead(404).end();
    }
  });
  await new Promise(ready => server.listen(process.env.PORT ?? 0, "127.0.0.1", ready));

  // Chromium's own sandbox won't start as root, and it's only shown this site.
  const profile = mkdtempSync(join(tmpdir(), "starlight-"));
  const browser = spawn(
    process.env.CHROME_PATH || process.env.CHROME || "chromium",
    ["--headless", "--no-sandbox", "--remote-debugging-pipe", `--user-data-dir=${profile}`],
    { stdio: ["ignore", "ignore", "ignore", "pipe", "pipe"], timeout: 300_000 },
  );
  const exited = new Promise(done => browser.on("close", done));
  const send = connect(browser);
  try {
    await play(() => openTab(send, `http://127.0.0.1:${server.address().port}`));
  } finally {
    send("Browser.close").catch(() => {});
    await exited;
    server.close();
    rmSync(profile, { recursive: true, force: true, maxRetries: 5 });
  }
}

// A logbook's entry, as it's saved. Nights are counted from Dec 1, and hours from its dusk.
export function entry(constellation, number, nights, { announced, ...rest } = {}) {
  const moves = nights.map(night => ({ book: night }));
  if (announced) moves.push({ announce: announced });
  return { star: { constellation, number }, moves, ...rest };
}

// Prints each fault once, and fails the script if there are any.
export function report(faults) {
  for (const fault of new Set(faults)) console.error(fault);
  process.exitCode = faults.length === 0 ? 0 : 1;
}

// Gives a function that sends one of the DevTools protocol's commands, and waits for its result.
function connect(browser) {
  const waiting = new Map();
  let lastId = 0, unread = "";
  browser.stdio[4].setEncoding("utf8").on("data", text => {
    const messages = (unread + text).split("\0");
    unread = messages.pop();
    for (const { id, result, error } of messages.map(message => JSON.parse(message))) {
      if (error) waiting.get(id)?.reject(new Error(error.message));
      else waiting.get(id)?.resolve(result);
      waiting.delete(id);
    }
  });
  browser.on("close", () => waiting.forEach(call => call.reject(new Error("Chromium has gone"))));
  return (method, params = {}, sessionId) => new Promise((resolve, reject) => {
    waiting.set(++lastId, { resolve, reject });
    browser.stdio[3].write(JSON.stringify({ id: lastId, method, params, sessionId }) + "\0");
  });
}

async function openTab(sendToBrowser, origin) {
  const { targetId } = await sendToBrowser("Target.createTarget", { url: "about:blank" });
  const { sessionId } = await sendToBrowser("Target.attachToTarget", { targetId, flatten: true });
  const send = (method, params) => sendToBrowser(method, params, sessionId);
  await send("Emulation.setFocusEmulationEnabled", { enabled: true });

  // Calls a function in the page, so it can use only its arguments.
  async function run(inPage, ...values) {
    const { result, exceptionDetails } = await send("Runtime.evaluate", {
      expression: `(${inPage})(...${JSON.stringify(values)})`,
      awaitPromise: true,
      returnByValue: true,
    });
    if (exceptionDetails) throw new Error(exceptionDetails.exception.description);
    return result.value;
  }

  async function until(inPage, ...values) {
    for (const deadline = Date.now() + 60_000; !(await run(inPage, ...values));) {
      if (Date.now() > deadline) throw new Error(`This never held: ${inPage}, of ${values}`);
      await new Promise(wake => setTimeout(wake, 20));
    }
  }

  const drawn = () => run(async () => {
    for (let frame = 0; frame < 3; frame++) await new Promise(requestAnimationFrame);
  });

  return {
    send,
    run,
    until,

    // Opens an address, with just these values in storage if any are given.
    async visit(address, stored) {
      if (stored) {
        await this.visit("/");
        await run(values => {
          localStorage.clear();
          for (const key in values) localStorage.setItem(key, JSON.stringify(values[key]));
        }, stored);
      }

      await run(() => { window.isOld = true; });
      await send("Page.navigate", { url: origin + address });
      await until(() => !window.isOld && document.querySelector("main") !== null);
      await drawn();
    },

    // Presses the button that has this label.
    async click(label) {
      await until(label => {
        const button = [...document.querySelectorAll("button")]
          .findLast(it => (it.ariaLabel ?? it.textContent).trim() === label);
        button?.click();
        return button !== undefined;
      }, label);
      await drawn();
    },

    async resize(width, height) {
      const metrics = { width, height, deviceScaleFactor: 1, mobile: false };
      await send("Emulation.setDeviceMetricsOverride", metrics);
      await drawn();
    },
  };
}
