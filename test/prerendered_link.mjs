#!/usr/bin/env node
// Follows links that Chromium has really prerendered, which a page test can't bring about.
import assert from "node:assert/strict"
import { spawn } from "node:child_process"
import { once } from "node:events"
import { mkdtemp, readFile, rm } from "node:fs/promises"
import { createServer } from "node:http"
import { tmpdir } from "node:os"
import { extname, join } from "node:path"
import { setTimeout as sleep } from "node:timers/promises"

const types = { ".html": "text/html", ".css": "text/css", ".js": "text/javascript" }
const linkingPage = `<!doctype html>
  <script type="speculationrules">{"prerender":[{"urls":["/?course=417"]}]}</script>
  <script>
    setTimeout(() => {
      if (location.search === "?erase") sessionStorage.clear()
      location.assign(location.hash.slice(1))
    }, 3000)
  </script>`

const server = createServer(async (request, response) => {
  const path = new URL(request.url, "http://127.0.0.1").pathname.replace(/\/$/, "/index.html")
  const body = path === "/links.html"
    ? linkingPage
    : await readFile(join(process.env.SITE, path)).catch(() => null)
  response.writeHead(body ? 200 : 404, { "content-type": types[extname(path)] ?? "text/plain" })
  response.end(body)
})
await once(server.listen(0, "127.0.0.1"), "listening")
const origin = `http://127.0.0.1:${server.address().port}`

// It opens only this project's pages, and Chromium won't start as root with its sandbox on.
const profile = await mkdtemp(join(tmpdir(), "prerendered-link-"))
const chromium = spawn(
  process.env.CHROME_PATH ?? "chromium",
  ["--headless", "--remote-debugging-pipe", `--user-data-dir=${profile}`, `${origin}/`]
    .concat(process.getuid() === 0 ? ["--no-sandbox"] : []),
  { stdio: ["ignore", "ignore", "ignore", "pipe", "pipe"] },
)

const replies = new Map()
let lastId = 0, unread = ""
chromium.stdio[4].setEncoding("utf8").on("data", text => {
  const messages = (unread + text).split("\0")
  unread = messages.pop()
  for (const message of messages.map(JSON.parse)) replies.get(message.id)?.(message)
})

// A page that's going away may never answer, which counts as no result.
function send(method, params, sessionId) {
  chromium.stdio[3].write(JSON.stringify({ id: ++lastId, method, params, sessionId }) + "\0")
  const reply = new Promise(resolve => replies.set(lastId, message => resolve(message.result)))
  return Promise.race([reply, sleep(20_000, undefined, { ref: false })])
}

// A page that's being prerendered has a subtype.
async function shownPage() {
  const { targetInfos } = await send("Target.getTargets")
  return targetInfos.find(target => target.type === "page" && !target.subtype)
}

// Chromium prerenders nothing for a page that has a debugger, so this attaches only for a moment.
async function evaluate(expression) {
  const targetId = (await shownPage())?.targetId
  const session = await send("Target.attachToTarget", { targetId, flatten: true })
  if (!session) return undefined
  const answer = await send("Runtime.evaluate", { expression }, session.sessionId)
  await send("Target.detachFromTarget", session)
  return answer?.result.value
}

async function waitFor(what, isSo) {
  for (const began = Date.now(); Date.now() - began < 30_000; await sleep(100)) {
    if (await isSo()) return
  }
  assert.fail(`never true: ${what}\n${await evaluate("document.body.innerText")}`)
}

const until = condition => waitFor(condition, () => evaluate(condition))
const shows = text => until(`document.body.innerText.includes(${JSON.stringify(text)})`)
const savedGame = () => evaluate("JSON.stringify({ ...sessionStorage })")
const click = label => evaluate(
  `[...document.querySelectorAll("button")].find(it => it.innerText === "${label}").click()`,
)

// Opens the page with the link, and leaves the game time to start behind it. That page then goes
// on by itself, since looking at it would end the prerendering.
async function preloadAndGoTo(address, query = "") {
  await evaluate(`setTimeout(() => location.assign("/links.html${query}#${address}"), 500)`)
  await waitFor("it's opened", async () => (await shownPage())?.url.includes("links.html"))
  await waitFor("it's left", async () => (await shownPage())?.url.includes("links.html") === false)
}

async function follow(query) {
  await preloadAndGoTo("/?course=417", query)
  await until(`performance.getEntriesByType("navigation")[0].activationStart > 0`)
}

async function beginsCourse417() {
  await shows("Course 417 · Round 1")
  await click("Swap bodies")
  await shows("Pip on Greta’s legs")
  await shows("Course 417 · Round 1")
}

try {
  console.log("A link that's never followed changes nothing.")
  await shows("Swap bodies")
  await preloadAndGoTo("/")
  await shows("Swap bodies")
  assert.equal(await evaluate(`document.querySelector("#course-number") === null`), true)

  console.log("One click begins the link's course.")
  await follow()
  await beginsCourse417()

  console.log("A link over a game asks first, and a no keeps the game.")
  const game = await savedGame()
  await follow()
  await shows("Start over on course 417?")
  await click("Cancel")
  await until(`location.search === "" && !document.querySelector("dialog")`)
  await shows("Pip on Greta’s legs")
  assert.equal(await savedGame(), game)

  console.log("A yes leads to the link's opening card.")
  await follow()
  await shows("Start over on course 417?")
  await click("Tear it up")
  await shows("Swap bodies")
  await beginsCourse417()

  console.log("A game that has gone since isn't asked about, and a reload keeps the course.")
  await follow("?erase")
  await until(`location.search === "" && !document.querySelector("dialog")`)
  await evaluate("location.reload()")
  await until(`performance.getEntriesByType("navigation")[0].type === "reload"`)
  await beginsCourse417()
} finally {
  const closed = once(chromium, "exit")
  send("Browser.close")
  await closed
  server.close()
  await rm(profile, { recursive: true, force: true, maxRetries: 5 })
}
