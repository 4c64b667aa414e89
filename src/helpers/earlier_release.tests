// An earlier release let people join after the draw, so saved data may have a latecomer who is
// waiting for a repair. Today's rules won't save one, so scenes get theirs from here.
import server/members
import server/private_rows { Private }
import server/rules
import server/saved_state { Tx }
import server/scenarios { TestClient, anonymous, as_user, main_host, start }
import server/store { InMemory, Table }
import ../account
import ../main { install }
import ../rows { Draw, DrawRecord, Exchange, ExchangeIndexes, JoinLink, Membership, Name }
import ../state { Memberships }
import ./family { Family, details }

// These are State's tables, without its rules.
type EarlierState {
  names: Table<Text, Name> = Table(),
  exchanges: Table<Text, Exchange, InMemory, ExchangeIndexes> = Table(),
  memberships: Memberships = Table(),
  draws: Table<Text, Private<Draw>> = Table(),
}

EarlierState is store.Tables

EarlierState is saved_state.Stored {
  keeps_members = true

  fn rules(_before: EarlierState, _after: EarlierState, edit _tx: Tx) {}
}

const database = saved_state.Database<EarlierState>.new()
const exchange_id = "earlier"
const code = "earlier-link"

// Starts the server on an exchange that Ann organizes. Each of `drawn` gives to the next, and the
// last to the first. The scene gets their clients, and then the latecomer's.
pub fn play_with_latecomer(drawn: [Text], latecomer: Text, scene: fn(Family, List<TestClient>)) {
  play_on(drawn, [latecomer], [], scene)
}

// The same, with no latecomer. Those who are `away` have left, and nothing says how things stood
// then.
pub fn play_with_dropouts(drawn: [Text], away: [Text], scene: fn(Family, List<TestClient>)) {
  play_on(drawn, [], away, scene)
}

fn play_on(drawn: [Text], latecomers: [Text], away: [Text], scene: fn(Family, List<TestClient>)) {
  install(() => {
    main_host().run_function(() => save_exchange(drawn, latecomers, away))
    start([])
    family = Family { id: exchange_id, code, ann: signed_in("Ann") }
    scene(family, (drawn + latecomers).map(name => signed_in(name)))
  })
}

fn signed_in(name: Str) -> TestClient {
  reply = anonymous().post_call(Server.account.sign_in("{name}@example.com", "a-password"))
  as_user(name).with_login(reply)
}

fn save_exchange(drawn: [Text], latecomers: [Text], away: [Text]) {
  with saved_state.Store = database.open_in("data", state.store_options) {
    password = members.hash_password("a-password", database)
    database.change(rules.no_caller(), (db, tx) => {
      taking_part = (drawn + latecomers).filter(name => not away.has(name))
      var ids = Map<Text, Text>()
      for name in Set.of(drawn + latecomers + ["Ann"]) {
        id = members.add_account(edit tx, "{name}@example.com", password, database).id
        standing: rows.Standing = if taking_part.has(name) { :preparing } else { :out }
        db.names.put(id, name)
        db.memberships.put((exchange_id, id), Membership { name, standing })
        ids[name] = id
      }

      ring = drawn.filter_map(name => ids.get(name))
      pairs = List.filled_by(ring.size, i => (ring[i], ring[(i + 1) % ring.size])).sorted()
      draw = Draw { giver_ids: pairs.map(it => it.0), recipient_ids: pairs.map(it => it.1) }
      db.draws.put(exchange_id, Private(exchange_id, draw))
      db.exchanges.put(exchange_id, Exchange {
        details: details(),
        organizer_id: ids.get("Ann") else never,
        link: JoinLink { code },
        last_draw: DrawRecord { at: tx.now, member_ids: draw.giver_ids },
      })
    })

    database.close()
  }
}
