#!/usr/bin/env node
// Runs the largest exchange, of 200 people in two offices, through the built server.
import assert from "node:assert/strict";
import { call, inBatches, timed, withServer } from "./built_server.mjs";
import {
  draw, dropOut, dropOutAfterShopping, hire, join, leave, linkCode, openAll, pickDropouts, setUpOffices, withNewNames,
} from "./two_offices.mjs";

// Each story goes on from the one before, and returns the pairs if it changes them.
async function main() {
  const [latecomer, ...people] = await hire(201);
  const exchange = await setUpOffices(people, "2099-12-20");
  const code = await linkCode(exchange);
  await assert.rejects(join(latecomer, code), /is full/);

  const drawn = await firstDraw(exchange, people);
  await oneLeavesAndComesBack(exchange, drawn, code, latecomer);
  const repaired = await twoLeaveForGood(exchange, drawn, code);
  const spared = await twoLeaveAfterShopping(exchange, repaired);
  await everyoneElseIsRemoved(exchange, spared);
}

async function firstDraw(exchange, people) {
  await timed("The draw", () => draw(exchange));
  return openAll(exchange, people);
}

async function oneLeavesAndComesBack(exchange, pairs, code, latecomer) {
  const [dropout] = pickDropouts(pairs);
  await leave(dropout, exchange);
  await timed("The impossible repair", () => assert.rejects(draw(exchange), /No draw can respect/));

  // There's room now, but only for someone who is in the draw.
  await timed("Refusing a latecomer", () => assert.rejects(join(latecomer, code), /Names have been drawn/));
  assert.equal((await call(latecomer, "invitations/preview", { code })).guest, "outsider");
  await timed("Coming back", () => join(dropout, code));
  assert.deepEqual(await openAll(exchange, [...pairs.keys()]), pairs);
}

async function twoLeaveForGood(exchange, before, code) {
  const remaining = await dropOut(exchange, before);
  await timed("The repair", () => draw(exchange));
  const [dropout] = pickDropouts(before);
  await assert.rejects(join(dropout, code), /Names have been drawn/);

  const after = await openAll(exchange, remaining);
  assert.equal(withNewNames(before, after).length, 2);
  return after;
}

async function twoLeaveAfterShopping(exchange, before) {
  const { remaining, moved } = await dropOutAfterShopping(exchange, before);
  await timed("The repair that spares bought gifts", () => draw(exchange));
  const after = await openAll(exchange, remaining);
  assert.deepEqual(withNewNames(before, after), moved);
  return after;
}

async function everyoneElseIsRemoved({ id, organizer }, pairs) {
  const others = [...pairs.keys()].filter(it => it !== organizer);
  const remove = person => call(organizer, "membership/remove", { id, person_id: person.id });
  await timed("Removing everyone else", () => inBatches(others, 20, remove));
}

await withServer(process.env.PROGRAM, main);
