// Serves the built site on the loopback address, and drives a headless Chromium that shows it.
import { spawn } from "node:child_process";
import { EventEmitter, once } from "node:events";
import { mkdtemp, readFile, rm } from "node:fs/promises";
import { createServer } from "node:http";
import { tmpdir } from "node:os";
import { extname, join } from "node:path";

const contentTypes = { ".html": "text/html", ".js": "text/javascript", ".css": "text/css" };

async function serve(site) {
  const server = createServer(async (request, response) => {
    const { pathname } = new URL(request.url, "http://127.0.0.1");
    const file = join(site, pathname === "/" ? "index.html" : pathname);
    const body = await readFile(file).catch(() => null);
    const type = contentTypes[extname(file)] ?? "application/octet-stream";
    response.writeHead(body ? 200 : 404, { "content-type": type }).end(body);
  });
  await once(server.listen(0, "127.0.0.1"), "listening");
  return server;
}

// Speaks the DevTools protocol, whose messages are JSON and end in a zero byte.
function connect(chromium) {
  const messages = new EventEmitter();
  let lastId = 0;
  let unread = "";
  chromium.on("error", (error) => messages.emit("error", error));
  chromium.stdio[4].setEncoding("utf8").on("data", (chunk) => {
    const texts = (unread + chunk).split("\0");
    unread = texts.pop();
    for (const message of texts.map((text) => JSON.parse(text))) {
      messages.emit(String(message.id ?? `${message.method} ${message.sessionId}`), message);
    }
  });

  async function send(method, params = {}, sessionId = undefined) {
    const id = ++lastId;
    chromium.stdio[3].write(`${JSON.stringify({ id, method, params, sessionId })}\0`);
    const [reply] = await once(messages, String(id));
    if (reply.error) throw new Error(`${method}: ${reply.error.message}`);
    return reply.result;
  }

  return { send, messages };
}

// `preload` is a script that runs in each page before the page's own.
export async function openBrowser(site, preload = "") {
  const server = (await serve(site)).unref();
  const profile = await mkdtemp(join(tmpdir(), "hard-shoes-"));
  const flags = ["--headless", "--remote-debugging-pipe", "--disable-background-networking"];

  // Chromium keeps its sandbox, unless Stet's own tests have been told to do without it.
  if (process.env.STET_NO_BROWSER_SANDBOX) flags.push("--no-sandbox");
  const program = process.env.CHROME_PATH ?? process.env.CHROME ?? "chromium";
  const chromium = spawn(program, [...flags, `--user-data-dir=${profile}`], {
    stdio: ["ignore", "ignore", "ignore", "pipe", "pipe"],
    timeout: 300_000,
  });
  const { send, messages } = connect(chromium);

  // Opens the address with nothing saved. `prepare` can set up the device first.
  async function open(address, prepare = () => {}) {
    const { browserContextId } = await send("Target.createBrowserContext");
    const target = await send("Target.createTarget", { url: "about:blank", browserContextId });
    const { sessionId } = await send("Target.attachToTarget", { ...target, flatten: true });
    const ask = (method, params) => send(method, params, sessionId);
    await ask("Page.enable");
    await ask("Page.addScriptToEvaluateOnNewDocument", { source: preload });
    await prepare(ask);
    const loaded = once(messages, `Page.loadEventFired ${sessionId}`);
    await ask("Page.navigate", { url: `http://127.0.0.1:${server.address().port}${address}` });
    await loaded;

    return {
      ask,
      close: () => send("Target.disposeBrowserContext", { browserContextId }),

      // Runs `steps` in the page, and returns their result.
      async run(steps, ...args) {
        const { result, exceptionDetails } = await ask("Runtime.evaluate", {
          expression: `(${steps})(...${JSON.stringify(args)})`,
          awaitPromise: true,
          returnByValue: true,
        });
        if (exceptionDetails) throw new Error(exceptionDetails.exception.description);
        return result.value;
      },
    };
  }

  return {
    open,

    async run(address, steps, ...args) {
      const page = await open(address);
      return page.run(steps, ...args).finally(page.close);
    },

    async close() {
      await Promise.all([once(chromium, "exit"), send("Browser.close")]);
      server.close();
      await rm(profile, { recursive: true, force: true, maxRetries: 10 });
    },
  };
}
