#!/usr/bin/env node
// Runs the built server with a family of 1,000 and 3,000 posts of the longest kind, and checks
// that every query still answers rightly, within a request's limits. It prints how long each takes.
import assert from "node:assert/strict";
import { readdirSync, readFileSync } from "node:fs";
import { callOffs, invited, organizer, server, signIn, timed, until } from "./shared/server.mjs";

let call;

// The mother of person n is person n / 2, so there are ten generations. Everyone has a namesake.
async function recordFamily() {
  const details = id => ({ name: `Relative ${id % 500}`, gender: "female", home: "", is_late: false });
  await call("recording/add_person", { details: details(1) });
  for (let id = 2; id <= 1000; id++) {
    await call("recording/add_relative", { ids: [id >> 1], step: "child", details: details(id) });
  }
  await call("membership/take_place", { id: 1000 });
}

async function postNews(groups) {
  const { readers } = await call("hosting/preview", { groups, elders: [] });
  assert.equal(readers.length, 998);
  const address = { groups, previewed: readers.map(reader => reader.relative.id), elders: [] };
  const gathering = { venue: "🎉".repeat(200), day: "9999-01-01", time: "05:30" };
  let id;
  for (let number = 1; number <= 3000; number++) {
    const words = { headline: `News ${number}`, message: "🎉".repeat(5000), gathering };
    id = await call("hosting/publish", { address, words });
  }
  for (let number = 1; number <= 100; number++) {
    await call("replies/add", { post_id: id, is_among_elders: false, text: "🎉".repeat(5000) });
  }
  return id;
}

// Everyone else is an elder, and one relative speaks for nearly all of them. She tells one.
async function postThroughSpokesperson(groups) {
  const spokesperson = await invited(call, 999);
  const elders = Array.from({ length: 998 }, (_, index) => index + 1);
  const previewed = [...elders.slice(1), 999];
  const spokespeople = elders.map(elder => [elder, 999]);
  const gathering = { venue: "The hall", day: "9999-01-01", time: "05:30", zone_name: "Africa/Accra" };
  const words = { headline: "For the elders", message: "🎉".repeat(5000), gathering };
  const address = { groups, previewed, elders, spokespeople };
  const id = await timed(call, "hosting/publish", { address, words });
  await timed(call, "revising/change_spokesperson", { id, elder: 2, seen: 999, named: 1000 });
  await timed(spokesperson, "news/confirm", { id, elder: 1, seen: words });
  const start = "9999-01-01T05:30:00Z";
  await timed(spokesperson, "receipts/answer_for", { id, elder: 1, start, choice: "coming" });

  const { stories } = await timed(spokesperson, "news/feed", { search: "", page: 1 });
  assert(stories[0].id === id && stories[0].to_tell.length === 996);
  const full = await timed(spokesperson, "news/one", { id });
  assert.equal(full.elders.filter(elder => elder.through.relative.id === 999).length, 997);
  const { guests } = await timed(spokesperson, "receipts/guest_list", { id });
  assert.deepEqual(guests.map(guest => [guest.relative.id, guest.through.id]), [[1, 999]]);
  assert.equal((await timed(call, "receipts/deliveries", { id })).length, 999);
  return { id, words };
}

// Everyone has an account, so a notice is queued for each. Only the spokesperson has joined.
async function callOff({ id, words }) {
  for (let guest = 1; guest <= 998; guest++) {
    await call("membership/invite", { id: guest, email: `relative-${guest}@example.com` });
  }
  const plain = { ...words, gathering: null };
  const edit = (was, now) => timed(call, "revising/reword", { id, is_held: true, change: { was, now } });
  await edit(words, plain);
  await until(() => callOffs.length === 1);
  await edit(plain, words);
  await timed(call, "hosting/take_down", { id, seen: words });
  await until(() => callOffs.length === 2);
  assert.equal(callOffs.length, 2);
}

// A newcomer is added to the post. Then its forebear is removed, and it keeps its readers.
async function updateReaders(id) {
  const details = { name: "Relative 1", gender: "female", home: "", is_late: false };
  const update = async () => {
    const seen = await call("revising/drift", { id });
    await timed(call, "revising/readdress", { id, seen });
  };
  await call("recording/add_relative", { ids: [2], step: "child", details });
  await update();
  const forebear = (await call("membership/list")).find(account => account.place === 1);
  await call("membership/remove", { id: forebear.id });
  await call("recording/remove_person", { id: 1, seen: details });
  await assert.rejects(update(), /removed from the tree/);
  assert.equal((await call("receipts/deliveries", { id })).length, 999);
}

// Each query, with its costliest arguments and a test of its answer.
function reads(groups, id, replyIds) {
  const first = { at: "1970-01-01T00:00:00Z", id: "" };
  const everyone = Array.from({ length: 1000 }, (_, index) => index + 1);
  const aunt = `your ${"mother's ".repeat(8)}sister`;
  return [
    ["account/me", {}, me => me.place === 1000],
    ["family/everyone", {}, people => people[1].distinct_name === `Relative 2 (${aunt}, no. 2)`],
    ["family/profile", { id: 1 }, profile => profile.chain.length === 10],
    ["hosting/locked_out", {}, ids => ids.length === 0],
    [
      "hosting/preview",
      { groups: Array(50).fill(groups[0]), elders: everyone, spokespeople: everyone },
      preview => preview.readers.length === 998 && preview.elders.length === 1000,
    ],
    ["hosting/time_zones", {}, zones => zones.includes("Africa/Accra")],
    ["membership/list", {}, accounts => accounts.length === 1],
    ["news/coming_up", {}, gatherings => gatherings.length === 3000],
    ["news/feed", { search: "", page: 150 }, feed => feed.stories.length === 20 && !feed.has_older],
    ["news/feed", { search: "news 2999", page: 1 }, feed => feed.stories.length === 1],
    ["news/feed", { search: "é".repeat(900_000), page: 1 }, feed => feed.stories.length === 0],
    ["news/one", { id }, full => full.story.words.headline === "News 3000"],
    ["receipts/deliveries", { id }, deliveries => deliveries.length === 998],
    ["receipts/guest_list", { id }, list => list.is_open],
    ["replies/list", { post_id: id, start: first }, thread => thread.earlier_ids.length === 50],
    ["replies/with_ids", { post_id: id, ids: replyIds }, replies => replies.length === 50],
    ["revising/drift", { id }, drift => drift.added.length + drift.dropped.length === 0],
  ];
}

function queriesInSource() {
  const folder = `${import.meta.dirname}/../src`;
  return readdirSync(folder).filter(file => file.endsWith(".stet")).flatMap(file => {
    const found = readFileSync(`${folder}/${file}`, "utf8").matchAll(/^export query (\w+)/gm);
    return [...found].map(match => `${file.replace(".stet", "")}/${match[1]}`);
  });
}

try {
  call = await signIn(organizer);
  await recordFamily();
  const loop = { id: 1, step: "parent", other: 1000 };
  await assert.rejects(call("recording/tie", loop), /their own ancestor/);

  const groups = [{ around: ["descendants", 1] }];
  const id = await postNews(groups);
  const { newest } = await call("replies/list", { post_id: id, start: null });
  const cases = reads(groups, id, newest.map(reply => reply.id));
  assert.deepEqual(new Set(cases.map(([name]) => name)), new Set(queriesInSource()));
  const failures = [];
  for (const [name, args, isRight] of cases) {
    await timed(call, name, args)
      .then(answer => assert(isRight(answer), `${name}: the answer is wrong`))
      .catch(error => failures.push(error.message));
  }
  assert.deepEqual(failures, []);
  await callOff(await postThroughSpokesperson(groups));
  await updateReaders(id);
} finally {
  server.kill();
}
