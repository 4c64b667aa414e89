// Starts a built server and calls it, for the scripts here and in slow/.
import { spawn } from "node:child_process";
import { randomUUID } from "node:crypto";
import { once } from "node:events";
import { setTimeout as sleep } from "node:timers/promises";

export let log = "";

// Runs `steps` while the program is serving.
export async function withServer(program, steps) {
  const server = spawn(program, { env: { ...process.env, SMTP: "log" }, timeout: 300_000 });
  const closed = once(server, "close");
  for (const stream of [server.stdout, server.stderr]) stream.on("data", text => (log += text));
  try {
    await until(() => fetch(`${process.env.URL}/healthz`).catch(() => false));
    return await steps();
  } finally {
    server.kill();
    await closed;
  }
}

export async function until(find) {
  for (let tries = 0; tries < 1200; tries++) {
    const found = await find();
    if (found) return found;
    await sleep(50);
  }
  throw new Error(`Gave up waiting. The log ends:\n${log.slice(-2000)}`);
}

export async function call(person, name, args) {
  const reply = await fetch(`${process.env.URL}/_calls/${name}`, {
    method: "POST",
    headers: { "content-type": "application/json", "idempotency-key": randomUUID(), cookie: person.cookie },
    body: JSON.stringify(args),
  });
  const body = await reply.text();
  if (!reply.ok) throw new Error(`${name}: ${reply.status} ${body}`);
  person.cookie ||= reply.headers.getSetCookie().map(line => line.split(";")[0]).join("; ");
  return JSON.parse(body);
}

// Returns someone to pass to `call`.
export async function signUp(name, email) {
  const person = { name, cookie: "" };
  const account = { name, email, password: "a-long-password" };
  await call({ cookie: "" }, "account/join", account);
  const mail = new RegExp(`"${email}": "Your code to join"\\n.*?mail: +([\\w-]+)\\n`, "s");
  const [, code] = await until(() => log.match(mail));
  await call(person, "account/join", { ...account, code });
  return person;
}

export async function inBatches(items, size, step) {
  const results = [];
  for (let at = 0; at < items.length; at += size) {
    results.push(...(await Promise.all(items.slice(at, at + size).map(step))));
  }
  return results;
}

export async function timed(label, step) {
  const start = performance.now();
  const result = await step();
  console.log(`${label} took ${Math.round(performance.now() - start)} ms`);
  return result;
}
