#!/usr/bin/env node
// Takes the built server through the longest series, with the longest details, and prints how long
// each route took. Nothing limits a team's size, so PEOPLE and SERIES can raise this one's.
import assert from "node:assert/strict"
import { spawn } from "node:child_process"
import { randomUUID } from "node:crypto"
import { setTimeout as sleep } from "node:timers/promises"

const { PROGRAM, PORT, URL: url, PEOPLE = 40, SERIES = 4 } = process.env
const password = "a-long-password"
const zones = ["America/Los_Angeles", "America/St_Johns", "Europe/Berlin", "Australia/Lord_Howe"]

// The server prints its mail.
const server = spawn(PROGRAM, {
  env: { PORT, DATA: "data", SMTP: "log", ADMIN_EMAIL: "admin@example.com", ADMIN_PASSWORD: password },
  timeout: 600_000,
})
process.on("exit", () => server.kill())
let printed = ""
for (const stream of [server.stdout, server.stderr]) {
  stream.setEncoding("utf8").on("data", text => (printed += text))
}

async function until(what, find) {
  for (let tries = 0; tries < 2400; tries++) {
    const found = await find()
    if (found) return found
    await sleep(25)
  }
  assert.fail(`gave up waiting for ${what}\n${printed.slice(-2000)}`)
}

const slowest = {}

async function post(cookie, route, args) {
  const started = performance.now()
  const reply = await fetch(`${url}/_calls/${route}`, {
    method: "POST",
    headers: { cookie, origin: url, "content-type": "application/json", "idempotency-key": randomUUID() },
    body: JSON.stringify(args),
  })
  const text = await reply.text()
  assert.equal(reply.status, 200, `${route}: ${text}`)
  slowest[route] = Math.max(slowest[route] ?? 0, Math.round(performance.now() - started))
  return { value: JSON.parse(text), cookies: reply.headers.getSetCookie() }
}

const send = async (cookie, route, args = {}) => (await post(cookie, route, args)).value

async function signIn(email) {
  const { cookies } = await post("", "account/sign_in", { email, password })
  return cookies.map(cookie => cookie.split(";")[0]).join("; ")
}

await until("the server", () => fetch(`${url}/healthz`).then(reply => reply.ok, () => false))
const chair = await signIn("admin@example.com")
for (let number = 0; number < PEOPLE; number++) {
  const email = `p${number}@example.com`
  printed = ""
  await send(chair, "people/invite", { name: `Person ${number}`, email, role: "member" })
  const [, code] = await until("an invitation", () => printed.match(/\/reset#([\w.-]+)[^\w.-]/))
  await send("", "reset/set_password", { code, password })

  // No hour is forbidden, so that all 24 have to be ranked.
  const member = await signIn(email)
  const was = (await send(member, "my_hours/get")).shown
  const ratings = was.ratings.map(rating => (rating === "forbidden" ? "brutal" : rating))
  await send(member, "my_hours/save", { change: { was, now: { ...was, ratings, zone: zones[number % 4] } } })
}

const details = { title: "語".repeat(100), link: "https://".padEnd(1000, "a"), agenda: "語".repeat(4000) }
const mailCount = news => printed.split(`${news}: ${details.title} (26 calls)`).length - 1
let ids
for (let turn = 0; turn < SERIES; turn++) {
  const first = new Date(Date.now() + (2 + turn) * 86_400_000).toISOString().slice(0, 10)
  const changes = { skipped: [], chosen: [] }
  const { outline, bookings } = await send(chair, "series/preview", { first, gap: 4, count: 26, changes })
  assert.deepEqual(bookings.map(booking => booking.seats.length), Array(26).fill(Number(PEOPLE)))
  printed = ""
  ids = await send(chair, "series/book", { outline, seen: bookings, details })
  await until("a mail to each attendee", () => mailCount("Booked") == PEOPLE)
}

await send(chair, "planning/plan")
await send(chair, "tallies/ledger")
await send(chair, "meetings/list")
await send(chair, "series/cancel_from", { id: ids[0] })
const stages = (await send(chair, "meetings/in_series", { id: ids[0] })).map(call => call.stage)
assert.deepEqual(stages, Array(26).fill("canceled"))
await until("a cancellation to each attendee", () => mailCount("Canceled") == PEOPLE)

printed = ""
await send(chair, "meetings/bring_back", { id: ids[25] })
assert.equal((await send(chair, "meetings/one", { id: ids[25] })).status, "booked")
await until("the news to each attendee", () => printed.split(`Back on: ${details.title}`).length - 1 == PEOPLE)

printed = ""
const moved = { ...details, link: "https://".padEnd(1000, "b") }
await send(chair, "meetings/set_details", { id: ids[25], change: { was: details, now: moved } })
await until("the link to each attendee", () => printed.split(`Link changed: ${details.title}`).length - 1 == PEOPLE)
await send(chair, "meetings/cancel", { id: ids[25] })

// A second admin invites as many again, half as admins, and is demoted and then disabled.
const { id } = (await send(chair, "people/list")).find(person => person.email == "p0@example.com")
await send(chair, "people/set_role", { id, role: "admin" })
const sender = await signIn("p0@example.com")
for (let number = 0; number < PEOPLE; number++) {
  const role = number % 2 ? "admin" : "member"
  await send(sender, "people/invite", { name: "Guest", email: `g${number}@example.com`, role })
}

const invitedCount = async () => (await send(chair, "people/list")).filter(person => person.is_invited).length
await send(chair, "people/set_role", { id, role: "chair" })
assert.equal(await invitedCount(), Math.ceil(PEOPLE / 2))
await send(chair, "people/set_disabled", { id, is_disabled: true })
assert.equal(await invitedCount(), 0)

console.log("The slowest reply from each route, in ms:", slowest)
process.exit(0)
