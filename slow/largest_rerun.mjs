#!/usr/bin/env node
// Runs the largest exchange again, through the built server. Its 200 people work in two offices,
// and each excludes everyone in their own. Run it from the project's top, after `stet build`:
//
//     slow/largest_rerun.mjs [REVISION]
//
// A script can't wait for a gift day to pass, so last time's data is written by a build of REVISION
// (HEAD by default) that's been patched to accept a day in the year 2000. That build also saves some
// marks, which today's repair has to go by.
import assert from "node:assert/strict";
import { execFileSync } from "node:child_process";
import { mkdtempSync, readFileSync, rmSync, writeFileSync } from "node:fs";
import { tmpdir } from "node:os";
import { call, dropOutAfterShopping, inBatches, log, signUp, timed, until, withServer } from "../test/built_server.mjs";

const folder = mkdtempSync(`${tmpdir()}/rerun-`);
const port = process.env.PORT ?? 8097;
Object.assign(process.env, {
  PORT: port,
  URL: `http://127.0.0.1:${port}`,
  SITE_URL: `http://127.0.0.1:${port}`,
  DATA: `${folder}/data`,
});

function buildEarlier(revision) {
  execFileSync("tar", ["-x", "-C", folder], { input: execFileSync("git", ["archive", revision], { maxBuffer: 1e8 }) });
  const file = `${folder}/src/exchanges.stet`;
  writeFileSync(file, readFileSync(file, "utf8").replace(/fn check_not_past.*\n/, "$&  if day.year == 2000 { return }\n"));
  execFileSync("stet", ["build"], { cwd: folder, stdio: "inherit" });
  return `${folder}/tmp/main`;
}

const details = day => ({ title: "Two offices", day, budget: "", description: "" });
const overview = (person, id) => call(person, "overview/one", { id });
const draw = async (organizer, id) => call(organizer, "draws/run", { seen: (await overview(organizer, id)).roster });
const join = (people, code) => inBatches(people, 20, it => call(it, "invitations/accept", { code, name: it.name }));

// Opens every envelope, checks that the draw is valid, and returns each giver's recipient.
async function openAll(givers, id) {
  const pairs = await inBatches(givers, 20, async giver => {
    await call(giver, "giving/open_envelope", { id });
    const { opened } = await call(giver, "giving/envelope", { id });
    const recipient = givers.find(it => it.id === opened.id);
    assert.notEqual(recipient.office, giver.office);
    return [giver, recipient];
  });
  assert.equal(new Set(pairs.map(([, recipient]) => recipient)).size, givers.length);
  return new Map(pairs);
}

async function lastTime() {
  const people = await inBatches([...Array(200).keys()], 1, signUp);
  const [organizer] = people;
  const id = await call(organizer, "exchanges/create", { details: details("2000-12-20") });
  await join(people, await call(organizer, "invitations/code", { id }));
  for (const listed of (await overview(organizer, id)).people) people.find(it => it.name === listed.name).id = listed.id;
  await inBatches(people, 50, async person => {
    for (const other of people.filter(it => it !== person && it.office === person.office)) {
      await call(person, "exclusions/set", { id, person_id: other.id, is_excluded: true });
    }
  });

  await timed("Last time's draw", () => draw(organizer, id));

  // The marks go in a copy, so that this exchange still has all its people.
  const copyId = await call(organizer, "reruns/start", { id, details: details("2099-12-20"), invited_ids: [] });
  await join(people, await call(organizer, "invitations/code", { id: copyId }));
  await draw(organizer, copyId);
  const pairs = await openAll(people, copyId);
  const marked = { id: copyId, pairs, ...(await dropOutAfterShopping(copyId, pairs)) };
  return { earlierId: id, people, had: await openAll(people, id), marked };
}

async function repairMarked({ id, pairs, remaining, moved }) {
  const [organizer] = remaining;
  await timed("The repair that goes by saved marks", () => draw(organizer, id));
  const after = await openAll(remaining, id);
  assert.deepEqual(remaining.filter(giver => after.get(giver) !== pairs.get(giver)), moved);
  await call(organizer, "exchanges/delete", { seen: (await overview(organizer, id)).roster });
}

async function thisTime({ earlierId, people, had }) {
  const [organizer, ...others] = people;
  const again = { id: earlierId, details: details("2099-12-20"), invited_ids: others.map(it => it.id) };
  let id;
  await timed("Running it again", async () => (id = await call(organizer, "reruns/start", again)));
  await timed("The organizer's screen", async () => assert.equal((await overview(organizer, id)).invitees.length, 199));
  const [{ code }] = await call(others[0], "invitees/mine", {});
  await until(() => log.split(`/join/${code}`).length - 1 === 199);
  await timed("Declining", () => call(others[0], "invitees/decline", { code }));
  await timed("Everyone joining", () => join(others, code));
  assert.equal((await call(others[0], "exclusions/mine", { id })).length, 99);

  const repeats = pairs => [...pairs].filter(([giver, recipient]) => had.get(giver) === recipient).length;
  await timed("The draw", () => draw(organizer, id));
  const before = await openAll(people, id);
  assert.equal(repeats(before), 0);

  // The two dropouts are from different offices, and neither gives to the other.
  const [first] = others;
  const second = others.findLast(it => it.office !== first.office && before.get(it) !== first && before.get(first) !== it);
  for (const dropout of [first, second]) await call(dropout, "membership/leave", { id });
  await timed("The repair", () => draw(organizer, id));
  const remaining = people.filter(it => it !== first && it !== second);
  const after = await openAll(remaining, id);
  assert.equal(remaining.filter(giver => after.get(giver) !== before.get(giver)).length, 2);

  await timed("Running it 48 more times", () => inBatches([...Array(48)], 1, () => call(organizer, "reruns/start", again)));
  await assert.rejects(call(organizer, "reruns/start", again), /up to 50 exchanges/);
  await timed("The organizer's home screen", () => call(organizer, "overview/mine", {}));
  await timed("Listing 48 invitations", async () => assert.equal((await call(first, "invitees/mine", {})).length, 48));
  assert.deepEqual(await openAll(people, earlierId), had);
}

try {
  const saved = await withServer(buildEarlier(process.argv[2] ?? "HEAD"), lastTime);
  await withServer("tmp/main", async () => {
    await repairMarked(saved.marked);
    await thisTime(saved);
  });
} finally {
  rmSync(folder, { recursive: true });
}
