#!/usr/bin/env node
// Runs the built server with a family of 1,000, and 3,000 posts and 9,000 replies of the longest
// kind. It checks that every query still answers rightly, within a request's limits, and prints how
// long each takes.
import assert from "node:assert/strict";
import { spawn } from "node:child_process";
import { randomUUID } from "node:crypto";
import { readdirSync, readFileSync } from "node:fs";
import { setTimeout as sleep } from "node:timers/promises";

const { PROGRAM, URL } = process.env;
const organizer = { email: "organizer@example.com", password: randomUUID() };
const server = spawn(PROGRAM, {
  env: { ...process.env, ADMIN_EMAIL: organizer.email, ADMIN_PASSWORD: organizer.password },
  stdio: "ignore",
  timeout: 300_000,
});
let cookie = "";

async function call(name, args = {}) {
  const response = await fetch(`${URL}/_calls/${name}`, {
    method: "POST",
    headers: { "content-type": "application/json", origin: URL, cookie },
    body: JSON.stringify(args),
  });
  cookie ||= response.headers.getSetCookie().map(line => line.split(";")[0]).join("; ");
  const body = await response.text();
  assert(response.ok, `${name}: ${body}`);
  return body && JSON.parse(body);
}

async function timed(name, args) {
  console.time(name);
  return call(name, args).finally(() => console.timeEnd(name));
}

async function signIn() {
  for (let tries = 0; tries < 300; tries++) {
    if (await fetch(`${URL}/healthz`).then(response => response.ok, () => false)) break;
    await sleep(100);
  }
  await call("account/sign_in", organizer);
}

// The mother of person n is person n / 2, so there are ten generations.
async function recordFamily() {
  const details = id => ({ name: `Relative ${id}`, gender: "female", home: "", is_late: false });
  await call("recording/add_person", { details: details(1) });
  for (let id = 2; id <= 1000; id++) {
    await call("recording/add_relative", { ids: [id >> 1], step: "child", details: details(id) });
  }
  await call("membership/take_place", { id: 1000 });
}

async function postNews(groups) {
  const { readers } = await call("hosting/preview", { groups, elders: [] });
  assert.equal(readers.length, 998);
  const address = { groups, previewed: readers.map(reader => reader.relative.id), elders: [] };
  const gathering = { venue: "🎉".repeat(200), day: "9999-01-01", time: "05:30" };
  let id;
  for (let number = 1; number <= 3000; number++) {
    const words = { headline: `News ${number}`, message: "🎉".repeat(5000), gathering };
    id = await call("hosting/publish", { address, words });
  }
  for (let number = 1; number <= 9000; number++) {
    await call("replies/add", { post_id: id, is_among_elders: false, text: "🎉".repeat(5000) });
  }
  return id;
}

// Each query, with its costliest arguments and a test of its answer.
function reads(groups, id) {
  const everyone = Array.from({ length: 1000 }, (_, index) => index + 1);
  const aunt = `your ${"mother's ".repeat(8)}sister`;
  return [
    ["account/me", {}, me => me.place === 1000],
    ["family/everyone", {}, people => people[1].relation === aunt],
    ["family/profile", { id: 1 }, profile => profile.chain.length === 10],
    ["hosting/locked_out", {}, ids => ids.length === 0],
    [
      "hosting/preview",
      { groups: Array(50).fill(groups[0]), elders: everyone },
      preview => preview.readers.length === 998 && preview.elders.length === 1000,
    ],
    ["hosting/time_zones", {}, zones => zones.includes("Africa/Accra")],
    ["membership/list", {}, accounts => accounts.length === 1],
    ["news/coming_up", {}, gatherings => gatherings.length === 3000],
    ["news/feed", { search: "", page: 150 }, feed => feed.stories.length === 20 && !feed.has_older],
    ["news/feed", { search: "news 2999", page: 1 }, feed => feed.stories.length === 1],
    ["news/feed", { search: "é".repeat(900_000), page: 1 }, feed => feed.stories.length === 0],
    ["news/one", { id }, full => full.story.words.headline === "News 3000"],
    ["receipts/deliveries", { id }, deliveries => deliveries.length === 998],
    ["receipts/guest_list", { id }, list => list.is_open],
    ["replies/list", { post_id: id }, replies => replies.length === 50],
    ["revising/drift", { id }, drift => drift.added.length + drift.dropped.length === 0],
  ];
}

function queriesInSource() {
  const folder = `${import.meta.dirname}/../src`;
  return readdirSync(folder).filter(file => file.endsWith(".stet")).flatMap(file => {
    const found = readFileSync(`${folder}/${file}`, "utf8").matchAll(/^export query (\w+)/gm);
    return [...found].map(match => `${file.replace(".stet", "")}/${match[1]}`);
  });
}

try {
  await signIn();
  await recordFamily();
  const loop = { id: 1, step: "parent", other: 1000 };
  await assert.rejects(call("recording/tie", loop), /their own ancestor/);

  const groups = [{ around: ["descendants", 1] }];
  const cases = reads(groups, await postNews(groups));
  assert.deepEqual(new Set(cases.map(([name]) => name)), new Set(queriesInSource()));
  const failures = [];
  for (const [name, args, isRight] of cases) {
    await timed(name, args)
      .then(answer => assert(isRight(answer), `${name}: the answer is wrong`))
      .catch(error => failures.push(error.message));
  }
  assert.deepEqual(failures, []);
} finally {
  server.kill();
}
