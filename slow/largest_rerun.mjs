#!/usr/bin/env node
// Runs the largest exchange, of 200 people in two offices, again through the built server. Run it
// from the project's top, after `stet build`:
//
//     slow/largest_rerun.mjs [REVISION]
//
// A script can't wait for a gift day to pass, so last time's data is written by a build of REVISION
// (HEAD by default) that's been patched to accept a day in the year 2000. That build also saves some
// marks, which today's repair has to go by.
import assert from "node:assert/strict";
import { execFileSync } from "node:child_process";
import { mkdtempSync, readFileSync, rmSync, writeFileSync } from "node:fs";
import { tmpdir } from "node:os";
import { call, inBatches, log, timed, until, withServer } from "../test/built_server.mjs";
import {
  details, draw, dropOut, dropOutAfterShopping, hire, joinAll, linkCode, openAll, overview, setUpOffices, withNewNames,
} from "../test/two_offices.mjs";

const folder = mkdtempSync(`${tmpdir()}/rerun-`);
const port = process.env.PORT ?? 8097;
Object.assign(process.env, {
  PORT: port,
  URL: `http://127.0.0.1:${port}`,
  SITE_URL: `http://127.0.0.1:${port}`,
  DATA: `${folder}/data`,
});

function buildEarlier(revision) {
  execFileSync("tar", ["-x", "-C", folder], { input: execFileSync("git", ["archive", revision], { maxBuffer: 1e8 }) });
  const file = `${folder}/src/exchanges.stet`;
  writeFileSync(file, readFileSync(file, "utf8").replace(/fn check_not_past.*\n/, "$&  if day.year == 2000 { return }\n"));
  execFileSync("stet", ["build"], { cwd: folder, stdio: "inherit" });
  return `${folder}/tmp/main`;
}

// The organizer invites these people. This returns the new exchange.
async function runAgain({ id, organizer }, invited) {
  const again = { id, details: details("2099-12-20"), invited_ids: invited.map(it => it.id) };
  return { id: await call(organizer, "reruns/start", again), organizer };
}

async function lastTime() {
  const people = await hire(200);
  const earlier = await setUpOffices(people, "2000-12-20");
  await timed("Last time's draw", () => draw(earlier));

  // The marks go in a copy, so that this exchange still has all its people.
  const copy = await runAgain(earlier, []);
  await joinAll(people, await linkCode(copy));
  await draw(copy);
  const pairs = await openAll(copy, people);
  const marked = { exchange: copy, pairs, ...(await dropOutAfterShopping(copy, pairs)) };
  return { earlier, people, had: await openAll(earlier, people), marked };
}

async function repairMarked({ exchange, pairs, remaining, moved }) {
  await timed("The repair that goes by saved marks", () => draw(exchange));
  assert.deepEqual(withNewNames(pairs, await openAll(exchange, remaining)), moved);
  await call(exchange.organizer, "exchanges/delete", { seen: (await overview(exchange)).roster });
}

async function inviteEveryone(earlier, others) {
  const exchange = await timed("Running it again", () => runAgain(earlier, others));
  await timed("The organizer's screen", async () => assert.equal((await overview(exchange)).invitees.length, 199));
  const [{ code }] = await call(others[0], "invitees/mine", {});
  await until(() => log.split(`/join/${code}`).length - 1 === 199);
  await timed("Declining", () => call(others[0], "invitees/decline", { code }));
  await timed("Everyone joining", () => joinAll(others, code));
  assert.equal((await call(others[0], "exclusions/mine", { id: exchange.id })).length, 99);
  return exchange;
}

async function drawAndRepair(exchange, people, had) {
  await timed("The draw", () => draw(exchange));
  const before = await openAll(exchange, people);
  assert.deepEqual(withNewNames(had, before), people);

  const remaining = await dropOut(exchange, before);
  await timed("The repair", () => draw(exchange));
  assert.equal(withNewNames(before, await openAll(exchange, remaining)).length, 2);
}

async function runAgainToTheLimit(earlier, others) {
  await timed("Running it 48 more times", () => inBatches([...Array(48)], 1, () => runAgain(earlier, others)));
  await assert.rejects(runAgain(earlier, others), /up to 50 exchanges/);
  await timed("The organizer's home screen", () => call(earlier.organizer, "overview/mine", {}));
  await timed("Listing 48 invitations", async () => assert.equal((await call(others[0], "invitees/mine", {})).length, 48));
}

try {
  const { earlier, people, had, marked } = await withServer(buildEarlier(process.argv[2] ?? "HEAD"), lastTime);
  const others = people.slice(1);
  await withServer("tmp/main", async () => {
    await repairMarked(marked);
    await drawAndRepair(await inviteEveryone(earlier, others), people, had);
    await runAgainToTheLimit(earlier, others);
    assert.deepEqual(await openAll(earlier, people), had);
  });
} finally {
  rmSync(folder, { recursive: true });
}
