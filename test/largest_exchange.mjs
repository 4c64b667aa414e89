#!/usr/bin/env node
// Runs the largest exchange through the built server. Its 200 people work in two offices, and each
// excludes everyone in their own, so a draw is only possible while the offices are the same size.
import assert from "node:assert/strict";
import { call, dropOutAfterShopping, inBatches, signUp, timed, withServer } from "./built_server.mjs";

async function main() {
  // They sign up one at a time, so that the lines of two emails aren't mixed in the log.
  const [latecomer, ...people] = await inBatches([...Array(201).keys()], 1, signUp);
  const [organizer] = people;
  const details = { title: "Two offices", day: "2099-12-20", budget: "", description: "" };
  const id = await call(organizer, "exchanges/create", { details });
  const code = await call(organizer, "invitations/code", { id });
  const join = person => call(person, "invitations/accept", { code, name: person.name });
  await inBatches(people, 20, join);
  await assert.rejects(join(latecomer), /is full/);

  const overview = () => call(organizer, "overview/one", { id });
  for (const listed of (await overview()).people) people.find(it => it.name === listed.name).id = listed.id;
  await inBatches(people, 50, async person => {
    for (const other of people.filter(it => it !== person && it.office === person.office)) {
      await call(person, "exclusions/set", { id, person_id: other.id, is_excluded: true });
    }
  });

  const draw = async () => call(organizer, "draws/run", { seen: (await overview()).roster });

  // Opens every envelope, checks that the draw is valid, and returns each giver's recipient.
  async function openAll(givers) {
    const pairs = await inBatches(givers, 20, async giver => {
      await call(giver, "giving/open_envelope", { id });
      const { opened } = await call(giver, "giving/envelope", { id });
      const recipient = givers.find(it => it.id === opened.id);
      assert.notEqual(recipient.office, giver.office);
      return [giver, recipient];
    });
    assert.equal(new Set(pairs.map(([, recipient]) => recipient)).size, givers.length);
    return new Map(pairs);
  }

  await timed("The draw", draw);
  const before = await openAll(people);

  // The two dropouts are from different offices, and neither gives to the other.
  const first = people[1];
  const second = people.findLast(
    it => it.office !== first.office && before.get(it) !== first && before.get(first) !== it,
  );
  await call(first, "membership/leave", { id });
  await timed("The impossible repair", () => assert.rejects(draw(), /No draw can respect/));

  // There's room now, but only for someone who is in the draw.
  await timed("Refusing a latecomer", () => assert.rejects(join(latecomer), /Names have been drawn/));
  assert.equal((await call(latecomer, "invitations/preview", { code })).guest, "outsider");
  await timed("Coming back", () => join(first));
  assert.deepEqual(await openAll(people), before);

  for (const dropout of [first, second]) await call(dropout, "membership/leave", { id });
  await timed("The repair", draw);
  await assert.rejects(join(first), /Names have been drawn/);

  const remaining = people.filter(it => it !== first && it !== second);
  const after = await openAll(remaining);
  assert.equal(remaining.filter(giver => after.get(giver) !== before.get(giver)).length, 2);

  const shoppers = await dropOutAfterShopping(id, after);
  await timed("The repair that spares bought gifts", draw);
  const spared = await openAll(shoppers.remaining);
  assert.deepEqual(shoppers.remaining.filter(giver => spared.get(giver) !== after.get(giver)), shoppers.moved);

  const remove = person => call(organizer, "membership/remove", { id, person_id: person.id });
  await timed("Removing everyone else", () => inBatches(shoppers.remaining.slice(1), 20, remove));
}

await withServer(process.env.PROGRAM, main);
