// Starts the built server for a script, and calls its exports as the page would.
import assert from "node:assert/strict";
import { spawn } from "node:child_process";
import { randomUUID } from "node:crypto";
import { createInterface } from "node:readline";
import { setTimeout as sleep } from "node:timers/promises";

const { PROGRAM, URL } = process.env;
export const organizer = { email: "organizer@example.com", password: randomUUID() };
export const server = spawn(PROGRAM, {
  env: { ...process.env, ADMIN_EMAIL: organizer.email, ADMIN_PASSWORD: organizer.password, SMTP: "log" },
  timeout: 300_000,
});

// The server prints each mail. These are the codes in their links, and the call-offs' first lines.
const mailedCodes = [];
export const callOffs = [];
for (const output of [server.stdout, server.stderr]) {
  createInterface(output).on("line", line => {
    mailedCodes.push(...(line.match(/(?<=http\S+#)[\w.-]+/) ?? []));
    if (line.includes("has called off a gathering")) callOffs.push(line);
  });
}

export async function until(isReady) {
  for (let tries = 0; tries < 300 && !(await isReady()); tries++) await sleep(100);
}

function visitor() {
  let cookie = "";
  return async (name, args = {}) => {
    const response = await fetch(`${URL}/_calls/${name}`, {
      method: "POST",
      headers: { "content-type": "application/json", origin: URL, cookie },
      body: JSON.stringify(args),
    });
    cookie ||= response.headers.getSetCookie().map(line => line.split(";")[0]).join("; ");
    const body = await response.text();
    assert(response.ok, `${name}: ${body}`);
    return body && JSON.parse(body);
  };
}

// Returns a function that makes calls as that person.
export async function signIn(account) {
  await until(() => fetch(`${URL}/healthz`).then(response => response.ok, () => false));
  const call = visitor();
  await call("account/sign_in", account);
  return call;
}

// Invites someone in the tree, who accepts and signs in.
export async function invited(asOrganizer, id) {
  const account = { email: `relative-${id}@example.com`, password: randomUUID() };
  await asOrganizer("membership/invite", { id, email: account.email });
  await until(() => mailedCodes.length > 0);
  await visitor()("reset/set_password", { code: mailedCodes.pop(), password: account.password });
  return signIn(account);
}

export async function timed(call, name, args) {
  console.time(name);
  return call(name, args).finally(() => console.timeEnd(name));
}
