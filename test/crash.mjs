#!/usr/bin/env node
// Kills Chromium before the first move, and again after some years of play, and checks that the game
// is all there when it's opened again. A page test can't kill its browser, so this drives one through
// its debugging port.
import { spawn } from "node:child_process"
import fs from "node:fs"
import http from "node:http"
import os from "node:os"
import path from "node:path"
import { setTimeout as sleep } from "node:timers/promises"

const { SITE, CHROME, CHROME_PATH } = process.env
const types = { ".html": "text/html", ".js": "text/javascript", ".css": "text/css" }
const profile = fs.mkdtempSync(path.join(os.tmpdir(), "tulip-"))
let chromium

function killBrowser() {
  if (chromium?.pid) process.kill(-chromium.pid, "SIGKILL")
  chromium = undefined
}

process.on("exit", () => {
  killBrowser()
  fs.rmSync(profile, { recursive: true, force: true, maxRetries: 5 })
})

setTimeout(() => { throw new Error("this took over four minutes") }, 240_000)

const server = http.createServer((request, response) => {
  const file = path.join(SITE, request.url === "/" ? "index.html" : request.url)
  response.setHeader("content-type", types[path.extname(file)] ?? "application/octet-stream")
  fs.readFile(file, (error, body) => response.writeHead(error ? 404 : 200).end(body))
})

await new Promise(listening => server.listen(0, "127.0.0.1", listening))

// Gives the first answer that isn't false or a failure, or undefined after half a minute.
async function eventually(ask) {
  for (const end = Date.now() + 30_000; Date.now() < end; await sleep(100)) {
    const answer = await ask().catch(() => false)
    if (answer) return answer
  }
}

// Opens the game in a new browser, and gives a function that runs JavaScript in its tab.
async function openGame() {
  const portFile = path.join(profile, "DevToolsActivePort")
  fs.rmSync(portFile, { force: true })
  const flags = ["--headless", "--no-sandbox", "--remote-debugging-port=0"]
  chromium = spawn(
    CHROME_PATH ?? CHROME ?? "chromium",
    [...flags, `--user-data-dir=${profile}`, `http://127.0.0.1:${server.address().port}/`],
    { detached: true, stdio: "ignore" },
  )

  const tab = await eventually(async () => {
    const [debugPort] = fs.readFileSync(portFile, "utf8").split("\n")
    const targets = await (await fetch(`http://127.0.0.1:${debugPort}/json`)).json()
    return targets.find(target => target.title === "The Broken Tulip")
  })

  const socket = new WebSocket(tab.webSocketDebuggerUrl)
  await new Promise(opened => (socket.onopen = opened))
  return expression => new Promise(answered => {
    socket.onmessage = message => answered(JSON.parse(message.data).result?.result.value)
    socket.send(JSON.stringify({ id: 1, method: "Runtime.evaluate", params: { expression } }))
  })
}

const season = `document.querySelector(".sky h2")?.textContent`
const turnSeason = `document.querySelector(".sky .primary")?.click()`
const caller = `document.querySelector(".offer .terms")?.textContent`

let run = await openGame()

async function crashAndExpectSame(question) {
  const left = await eventually(() => run(question))
  await sleep(3000)
  killBrowser()
  await sleep(1000)

  run = await openGame()
  if (!(await eventually(async () => (await run(question)) === left))) {
    throw new Error(`the game was left at ${left}, and came back at ${await run(question)}`)
  }
}

await crashAndExpectSame(caller)

// Chromium writes the first save to disk within seconds, and puts off those that follow.
while (!/163\d/.test(await run(season))) {
  await run(turnSeason)
  await sleep(200)
}

await crashAndExpectSame(season)
process.exit(0)
