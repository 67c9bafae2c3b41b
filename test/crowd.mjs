#!/usr/bin/env node
// Runs the built server for a large club, and checks that a save costs about as much with a crowd
// watching the results as a few lookups do, even after fifty rounds. It compares CPU times, so a
// slow machine passes too.
import assert from "node:assert/strict"
import { spawn } from "node:child_process"
import { existsSync, readFileSync, writeFileSync } from "node:fs"
import { setTimeout as sleep } from "node:timers/promises"

// These take about as long to add up as 2,000 members and 30 features, and are quicker to set up.
const [memberCount, featureCount] = [100, 150]
const password = "a-long-password"

if (!existsSync("/proc/self/stat")) {
  writeFileSync(process.env.SKIP_FILE, "it reads CPU times from /proc")
  process.exit(0)
}

const settings =
  { DATA: "data", SMTP: "log", ADMIN_EMAIL: "meg@example.com", ADMIN_PASSWORD: password }
const server = spawn(process.env.PROGRAM, { env: { ...process.env, ...settings }, timeout: 300_000 })
let log = ""
for (const stream of [server.stdout, server.stderr]) stream.on("data", text => (log += text))

async function until(condition) {
  while (!condition()) {
    assert(server.exitCode === null && server.signalCode === null, log)
    await sleep(10)
  }
}

async function post(cookie, path, args, headers = {}) {
  const reply = await fetch(`${process.env.URL}/_calls/${path}`, {
    method: "POST",
    body: JSON.stringify(args),
    headers: {
      cookie,
      origin: process.env.URL,
      "content-type": "application/json",
      "idempotency-key": crypto.randomUUID(),
      ...headers,
    },
  })
  assert.equal(reply.status, 200, path)
  return reply
}

const call = async (cookie, path, args = {}) => (await post(cookie, path, args)).json()

async function signIn(email) {
  const reply = await post("", "account/sign_in", { email, password })
  return reply.headers.getSetCookie().map(it => it.split(";")[0]).join("; ")
}

async function invite(manager, email) {
  log = ""
  await call(manager, "people/invite", { name: email, email, role: "member" })
  const link = /reset#(\w+)"/
  await until(() => link.test(log))
  await call("", "reset/set_password", { code: log.match(link)[1], password })
  const { id } = (await call(manager, "people/list")).find(it => it.email === email)
  return { id, cookie: await signIn(email) }
}

// Gives everything one rating, and the first feature all the points.
async function respond(cookie, rating) {
  const { sheet: was, open_round: round } = await call(cookie, "responses/mine")
  const lines = was.lines.map((line, i) => ({ ...line, rating, points: i === 0 ? 20 : 0 }))
  await call(cookie, "responses/save", { round, change: { was, now: { lines } } })
}

// Returns a function that waits for a query's next result, as Server.follow_changes does.
function follow(member, path, args) {
  const query = [`/_calls/${path}`, JSON.stringify(args)].map(encodeURIComponent).join(" ")
  let [stamp, tag] = ["none", "0".repeat(32)]
  return async () => {
    const reply = await post(member.cookie, "live", undefined, {
      prefer: "wait=25",
      "stet-owner": member.id,
      "stet-stamp": stamp,
      "stet-queries": `${query} ${tag}`,
    })
    const parts = (await reply.text()).match(/^(.*?)\x1e200 (\w+) (.*)/s)
    assert(parts, `a page wasn't sent ${path}`)
    stamp = parts[1]
    tag = parts[2]
    return parts[3]
  }
}

async function cpuTicks(work) {
  const used = () => {
    const fields = readFileSync(`/proc/${server.pid}/stat`, "utf8").split(" ")
    return Number(fields[13]) + Number(fields[14])
  }
  const before = used()
  await work()
  return used() - before
}

try {
  await until(() => log.includes("listening"))
  const meg = await signIn("meg@example.com")
  const ids = [], members = []
  for (let i = 0; i < featureCount; i++) {
    ids.push(await call(meg, "features/add", { wording: { name: `Court ${i}` } }))
  }

  const saveAlone = () => cpuTicks(async () => {
    for (let i = 0; i < 300; i++) await respond(meg, 1 + (i % 5))
  })
  const inFirstRound = await saveAlone()
  for (let closing = 1; closing <= 50; closing++) {
    await call(meg, "rounds/start_next", { closing })
    await respond(meg, 1)
  }
  const growth = (await saveAlone()) / inFirstRound
  const roundsReport = `after fifty rounds, a save costs ${growth.toFixed(1)} times as much`
  assert(growth < 3, roundsReport)
  console.log(roundsReport)

  for (let i = 0; i < memberCount; i++) {
    members.push(await invite(meg, `member${i}@example.com`))
    await respond(members[i].cookie, 1)
  }

  const oneLookup = await cpuTicks(async () => {
    for (const member of members) await call(member.cookie, "results/all")
  }) / memberCount

  // Every query that adds up the responses.
  for (const [path, args] of [["results/one", { id: ids[0] }], ["results/all", {}]]) {
    const pages = members.map(member => follow(member, path, args))
    await Promise.all(pages.map(next => next()))
    const ratings = [1, 2, 3, 4]
    const oneSave = await cpuTicks(async () => {
      for (const rating of ratings) {
        const shown = Promise.all(pages.map(next => next()))
        await sleep(500)
        await respond(meg, rating)
        const score = memberCount * 80 + 20 * (5 - rating)
        for (const result of await shown) assert(result.includes(`"score":${score},`))
      }
    }) / ratings.length

    const lookups = Math.round(oneSave / oneLookup)
    const report = `with ${memberCount} pages following ${path}, a save costs ${lookups} lookups`
    assert(lookups < memberCount / 2, report)
    console.log(report)
  }
} finally {
  server.kill()
}
