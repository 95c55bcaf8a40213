#!/usr/bin/env node
// Starts the built server on a data folder that was written by the last release with no rotation.
// There, the requests were B, A, A. A1 was marked passed and then B1 played, and the session was
// finished. B asked in the next, which listed A1 B1.
import assert from "node:assert/strict"
import { execFileSync, spawn } from "node:child_process"
import { mkdirSync } from "node:fs"
import { setTimeout as sleep } from "node:timers/promises"

mkdirSync("data", { mode: 0o700 })
execFileSync("tar", ["-xzf", `${import.meta.dirname}/before_rotation.tar.gz`, "-C", "data"])
const server = spawn(process.env.PROGRAM, { stdio: "inherit", timeout: 60_000 })
let cookie = ""

async function call(path, args = {}) {
  const reply = await fetch(`${process.env.URL}/_calls/${path}`, {
    method: "POST",
    headers: { "content-type": "application/json", "idempotency-key": crypto.randomUUID(), cookie },
    body: JSON.stringify(args),
  })
  assert.equal(reply.status, 200, path)
  cookie = reply.headers.get("set-cookie")?.split(";")[0] ?? cookie
  return reply.json()
}

const labels = rows => rows.map(row => `${row.pair}${row.round} ${row.card.outcome}`)

try {
  while (!(await fetch(`${process.env.URL}/healthz`).catch(() => null))?.ok) {
    assert.equal(server.exitCode ?? server.signalCode, null, "the server didn't start")
    await sleep(50)
  }

  await call("account/sign_in", { email: "admin@example.com", password: "a-password" })
  const [{ id }] = await call("schedule/finished")
  const finished = await call("board/of_session", { id })
  assert.deepEqual(labels(finished.done), ["B1 played", "A1 passed", "A2 unplayed"])

  const [next] = (await call("schedule/upcoming")).sessions
  assert.deepEqual(labels([...next.above, ...next.below]), ["B1 waiting", "A1 waiting"])

  assert.ok([...next.above, ...next.below].every(row => row.is_put_back === false))
  assert.deepEqual([finished.away, next.away], [[], []])
  for (const pair of await call("pairs/list")) {
    assert.deepEqual((await call("usual/of_pair", { pair_id: pair.id })).turns, [])
  }
} finally {
  server.kill()
}
