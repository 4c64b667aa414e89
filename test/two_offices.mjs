// The story that the largest exchanges share. Their people work in two offices, and each excludes
// everyone in their own, so a draw is only possible while the offices are the same size.
//
// An `exchange` is `{ id, organizer }`, and `pairs` is a Map from each giver to their recipient.
import assert from "node:assert/strict";
import { call, inBatches, signUp } from "./built_server.mjs";

export const details = day => ({ title: "Two offices", day, budget: "", description: "" });
export const overview = ({ id, organizer }) => call(organizer, "overview/one", { id });
export const linkCode = ({ id, organizer }) => call(organizer, "invitations/code", { id });
export const join = (person, code) => call(person, "invitations/accept", { code, name: person.name });
export const joinAll = (people, code) => inBatches(people, 20, person => join(person, code));
export const leave = (person, { id }) => call(person, "membership/leave", { id });

export async function draw(exchange) {
  await call(exchange.organizer, "draws/run", { seen: (await overview(exchange)).roster });
}

// They sign up one at a time, so that the lines of two emails aren't mixed in the log.
export function hire(count) {
  return inBatches([...Array(count).keys()], 1, async number => ({
    ...(await signUp(`Person ${number}`, `p${number}@example.com`)),
    office: number % 2,
  }));
}

// The first person sets up an exchange, and they all join it and make their exclusions. This gives
// each their `id`.
export async function setUpOffices(people, day) {
  const [organizer] = people;
  const id = await call(organizer, "exchanges/create", { details: details(day) });
  const exchange = { id, organizer };
  await joinAll(people, await linkCode(exchange));
  for (const listed of (await overview(exchange)).people) people.find(it => it.name === listed.name).id = listed.id;
  await inBatches(people, 50, async person => {
    for (const other of people.filter(it => it !== person && it.office === person.office)) {
      await call(person, "exclusions/set", { id, person_id: other.id, is_excluded: true });
    }
  });
  return exchange;
}

// Opens every envelope, checks that the draw is valid, and returns its pairs.
export async function openAll({ id }, givers) {
  const pairs = await inBatches(givers, 20, async giver => {
    await call(giver, "giving/open_envelope", { id });
    const { opened } = await call(giver, "giving/envelope", { id });
    const recipient = givers.find(it => it.id === opened.id);
    assert.notEqual(recipient.office, giver.office);
    return [giver, recipient];
  });
  assert.equal(new Set(pairs.map(([, recipient]) => recipient)).size, givers.length);
  return new Map(pairs);
}

export const withNewNames = (before, after) => [...after.keys()].filter(it => after.get(it) !== before.get(it));

// The two are from different offices, and neither gives to the other.
export function pickDropouts(pairs) {
  const people = [...pairs.keys()];
  const first = people[1];
  const second = people.findLast(
    it => it.office !== first.office && pairs.get(it) !== first && pairs.get(first) !== it,
  );
  return [first, second];
}

// Has those two leave, and returns who is left.
export async function dropOut(exchange, pairs) {
  const dropouts = pickDropouts(pairs);
  for (const dropout of dropouts) await leave(dropout, exchange);
  return [...pairs.keys()].filter(it => !dropouts.includes(it));
}

// Here an exclusion makes the repair take a third name. About a hundred givers could make room, and
// all but one have bought their gift. This returns who is left, and who should get a new name.
export async function dropOutAfterShopping(exchange, pairs) {
  const { id } = exchange;
  const people = [...pairs.keys()];
  const giverOf = person => people.find(it => pairs.get(it) === person);
  const [first, second] = pickDropouts(pairs);
  const stranded = [giverOf(first), giverOf(second)];
  const idler = people.findLast(it => it !== second && it.office === second.office && !stranded.includes(it));

  await inBatches(people.filter(it => it !== idler), 20, giver =>
    call(giver, "giving/set_progress", { id, recipient_id: pairs.get(giver).id, progress: "wrapped" }),
  );
  await call(giverOf(first), "exclusions/set", { id, person_id: pairs.get(second).id, is_excluded: true });
  const remaining = await dropOut(exchange, pairs);
  return { remaining, moved: remaining.filter(it => it === idler || stranded.includes(it)) };
}
