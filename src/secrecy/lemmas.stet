// Steps that several proofs of secrecy share.
import ../access { Viewer }
import ../overview
import ../state { State }
import ./alike { look_alike }

pub proof fn same_note_keys(one: State, other: State, user_id: Str, id: Str, person_id: Str) {
  require look_alike(one, other, user_id), alike.is_self_or_recipient(one, id, user_id, person_id)
  claim one.notes.keys_in(:under((id, person_id))) == other.notes.keys_in(:under((id, person_id)))

  first = one.notes.keys_in(:under((id, person_id)))
  second = other.notes.keys_in(:under((id, person_id)))
  prove every key in first { second.has(key) }
  prove every key in second { first.has(key) }
  same_members_sorted(first, second, (a, b) => a < b)
}

pub proof fn same_conversation(one: State, other: State, viewer: Viewer, person_id: Str) {
  require look_alike(one, other, viewer.id)
  claim access.conversation(one, viewer, person_id) == access.conversation(other, viewer, person_id)

  if alike.is_self_or_recipient(one, viewer.exchange_id, viewer.id, person_id) {
    same_note_keys(one, other, viewer.id, viewer.exchange_id, person_id)
    filter_map_same(
      one.notes.keys_in(:under((viewer.exchange_id, person_id))),
      key => alike.note_as_seen(one.notes.row(key), key, viewer.id),
      key => alike.note_as_seen(other.notes.row(key), key, viewer.id),
    )
  }
}

pub proof fn same_answers(one: State, other: State, viewer: Viewer) {
  require look_alike(one, other, viewer.id)
  require identical(one.exchanges.row(viewer.exchange_id), some(viewer.exchange))
  claim every ids: List<Text> {
    identical(access.answers(one, viewer, ids), access.answers(other, viewer, ids))
  } by {
    if viewer.is_organizer() {
      filter_map_same(
        ids,
        id => one.answer(viewer.exchange_id, id),
        id => other.answer(viewer.exchange_id, id),
      )
    }
  }
}

pub proof fn same_overview(one: State, other: State, viewer: Viewer) {
  require look_alike(one, other, viewer.id)
  require identical(one.exchanges.row(viewer.exchange_id), some(viewer.exchange))
  claim if overview.describe(one, viewer) returns first {
    if overview.describe(other, viewer) returns second { identical(first, second) }
  }

  same_conversation(one, other, viewer, viewer.id)
  same_answers(one, other, viewer)
}

pub proof fn filter_map_same<T: Exact, U: Exact>(items: [T], f: fn(T) -> U?, g: fn(T) -> U?) {
  require every item in items { identical(f(item), g(item)) }
  claim identical(items.filter_map(f), items.filter_map(g))

  map_same(items, f, g)
}
