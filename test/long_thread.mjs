#!/usr/bin/env node
// Gives a post 9,000 replies of the longest kind, on the built server. A reader can still reach
// every one, and its host can page back, remove one and take the post down.
import assert from "node:assert/strict";
import { invited, organizer, server, signIn, timed } from "./shared/server.mjs";

const [replyCount, writerCount] = [9000, 6];
const text = "🎉".repeat(5000);
const words = { headline: "A girl!", message: "Mother and baby are both well." };

// Opens the post, presses "Show earlier replies" this many times, and returns the ids that it shows.
async function read(call, post_id, presses) {
  await call("news/one", { id: post_id });
  await call("receipts/guest_list", { id: post_id });
  let thread = await timed(call, "replies/list", { post_id, start: null });
  let shown = thread.newest.map(reply => reply.id);
  for (let press = 0; press < presses; press++) {
    thread = await call("replies/list", { post_id, start: thread.next_start });
    const page = await call("replies/with_ids", { post_id, ids: thread.earlier_ids.slice(0, 50) });
    assert(page.length === 50 && page.every(reply => reply.text === text));
    shown = [...page.map(reply => reply.id), ...shown];
    assert.equal(thread.earlier_ids.length + thread.newest.length, shown.length);
  }
  assert.equal(new Set(shown).size, shown.length);
  assert.equal(Boolean(thread.next_start), shown.length < replyCount);
  return shown;
}

try {
  const ama = await signIn(organizer);
  for (const name of ["Ama", "Kojo"]) await ama("recording/add_person", { details: { name } });
  await ama("membership/take_place", { id: 1 });
  const kojo = await invited(ama, 2);
  const address = { groups: ["everyone"], previewed: [2], elders: [] };
  const post_id = await ama("hosting/publish", { address, words });
  await Promise.all(Array.from({ length: writerCount }, async () => {
    for (let count = 0; count < replyCount / writerCount; count++) {
      await kojo("replies/add", { post_id, is_among_elders: false, text });
    }
  }));

  const all = await read(kojo, post_id, replyCount / 50 - 1);
  assert.deepEqual(await read(ama, post_id, 2), all.slice(-150));
  await timed(ama, "replies/remove", { post_id, id: all[0] });
  assert.deepEqual(await kojo("replies/with_ids", { post_id, ids: [all[0]] }), []);
  await timed(ama, "hosting/take_down", { id: post_id, seen: words });
  await assert.rejects(kojo("news/one", { id: post_id }), /no news for you here/);
} finally {
  server.kill();
}
