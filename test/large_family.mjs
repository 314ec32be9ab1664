#!/usr/bin/env node
// Runs the built server with a family of 1,000 and 3,000 posts of the longest kind, and checks
// that its answers are still right. It prints how long each read takes.
import assert from "node:assert/strict";
import { spawn } from "node:child_process";
import { randomUUID } from "node:crypto";
import { setTimeout as sleep } from "node:timers/promises";

const { PROGRAM, URL } = process.env;
const organizer = { email: "organizer@example.com", password: randomUUID() };
const server = spawn(PROGRAM, {
  env: { ...process.env, ADMIN_EMAIL: organizer.email, ADMIN_PASSWORD: organizer.password },
  stdio: "ignore",
  timeout: 300_000,
});
let cookie = "";

async function call(name, args = {}) {
  const response = await fetch(`${URL}/_calls/${name}`, {
    method: "POST",
    headers: { "content-type": "application/json", origin: URL, cookie },
    body: JSON.stringify(args),
  });
  cookie ||= response.headers.getSetCookie().map(line => line.split(";")[0]).join("; ");
  const body = await response.text();
  assert(response.ok, `${name}: ${body}`);
  return body && JSON.parse(body);
}

async function timed(name, args) {
  console.time(name);
  return call(name, args).finally(() => console.timeEnd(name));
}

async function signIn() {
  for (let tries = 0; tries < 300; tries++) {
    if (await fetch(`${URL}/healthz`).then(response => response.ok, () => false)) break;
    await sleep(100);
  }
  await call("account/sign_in", organizer);
}

// The mother of person n is person n / 2, so there are ten generations.
async function recordFamily() {
  const details = id => ({ name: `Relative ${id}`, gender: "female", home: "", is_late: false });
  await call("recording/add_person", { details: details(1) });
  for (let id = 2; id <= 1000; id++) {
    await call("recording/add_relative", { ids: [id >> 1], step: "child", details: details(id) });
  }
  await call("membership/take_place", { id: 1000 });
}

try {
  await signIn();
  await recordFamily();
  const loop = { id: 1, step: "parent", other: 1000 };
  await assert.rejects(call("recording/tie", loop), /their own ancestor/);
  const everyone = await timed("family/everyone");
  assert.equal(everyone[1].relation, `your ${"mother's ".repeat(8)}sister`);

  const groups = [{ around: ["descendants", 1] }];
  const { readers } = await timed("hosting/preview", { groups, elders: [] });
  assert.equal(readers.length, 998);
  const address = { groups, previewed: readers.map(reader => reader.relative.id), elders: [] };
  for (let number = 1; number <= 3000; number++) {
    const words = { headline: `News ${number}`, message: "🎉".repeat(5000) };
    await call("hosting/publish", { address, words });
  }
  const { stories, has_older } = await timed("news/feed", { search: "", page: 150 });
  assert(stories.length === 20 && !has_older);
} finally {
  server.kill();
}
