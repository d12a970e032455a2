// Opens the built site in Chromium. A page test can't ask what's painted, so the scripts do it here,
// by the DevTools protocol.
import { spawn } from "node:child_process";
import { once } from "node:events";
import { existsSync } from "node:fs";
import { mkdtemp, readFile, rm } from "node:fs/promises";
import { createServer } from "node:http";
import { tmpdir } from "node:os";
import { delimiter, extname, join } from "node:path";

const types = { ".html": "text/html", ".js": "text/javascript", ".css": "text/css" };

async function serve(site) {
  const server = createServer(async (request, response) => {
    const { pathname } = new URL(request.url, "http://site");
    const file = join(site, pathname === "/" ? "index.html" : pathname);
    if (!existsSync(file)) return response.writeHead(404).end();
    response.writeHead(200, { "content-type": types[extname(file)] ?? "" }).end(await readFile(file));
  });
  await once(server.listen(0, "127.0.0.1"), "listening");
  return server;
}

function findChromium() {
  const { CHROME, CHROME_PATH, PATH } = process.env;
  const found = CHROME ?? CHROME_PATH
    ?? ["chrome-headless-shell", "chromium", "chromium-browser", "google-chrome"]
      .flatMap(name => PATH.split(delimiter).map(folder => join(folder, name)))
      .find(existsSync);
  if (!found) throw new Error("Chromium isn't on PATH, and CHROME_PATH isn't set");
  return found;
}

// Returns a function that sends a command, and waits for its result.
function connect(browser) {
  const [, , , commands, replies] = browser.stdio;
  const waiting = new Map();
  let sent = 0, unread = "";
  replies.setEncoding("utf8").on("data", chunk => {
    const messages = (unread + chunk).split("\0");
    unread = messages.pop();
    for (const reply of messages.map(text => JSON.parse(text))) {
      waiting.get(reply.id)?.(reply);
      waiting.delete(reply.id);
    }
  });
  browser.on("exit", () => waiting.forEach(answer => answer({ error: { message: "Chromium quit" } })));

  return async (method, params, sessionId) => {
    commands.write(JSON.stringify({ id: ++sent, method, params, sessionId }) + "\0");
    const { result, error } = await new Promise(answer => waiting.set(sent, answer));
    if (error) throw new Error(`${method}: ${error.message}`);
    return result;
  };
}

async function openTab(command, options) {
  const { targetId } = await command("Target.createTarget", { url: "about:blank", ...options });
  const { sessionId } = await command("Target.attachToTarget", { targetId, flatten: true });
  const send = (method, params) => command(method, params, sessionId);

  // Runs a function in the page, where it can use only its arguments.
  async function run(code, ...values) {
    const expression = `(${code})(...${JSON.stringify(values)})`;
    const reply = await send("Runtime.evaluate", { expression, awaitPromise: true, returnByValue: true });
    if (reply.exceptionDetails) throw new Error(reply.result.description);
    return reply.result.value;
  }

  return { send, run };
}

// Calls `use` with a blank tab in a new browser, the site's address, and a function that opens
// another window.
export async function withTab(use) {
  const program = findChromium();
  const server = await serve(process.env.SITE ?? "site/tmp/site");
  const profile = await mkdtemp(join(tmpdir(), "broker-"));
  const flags = [
    "--headless", "--remote-debugging-pipe", `--user-data-dir=${profile}`, "--mute-audio",
    "--disable-background-networking", "--disable-gpu", "--hide-scrollbars",
    // Without this, an edge's pixels depend on what was redrawn beside it.
    "--disable-partial-raster",
    ...(process.env.STET_NO_BROWSER_SANDBOX === "1" ? ["--no-sandbox"] : []),
  ];
  const browser = spawn(program, flags, { stdio: ["ignore", "ignore", "ignore", "pipe", "pipe"] });
  const closed = once(browser, "close");

  try {
    const command = connect(browser);
    const address = `http://127.0.0.1:${server.address().port}/`;
    await use(await openTab(command), address, () => openTab(command, { newWindow: true }));
  } finally {
    browser.kill();
    await closed;
    server.close();
    await rm(profile, { recursive: true, maxRetries: 10 });
  }
}
