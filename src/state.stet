// The server's tables, and the rules that every change to them has to follow.
import server/members
import server/private_rows { Private, Reader }
import server/saved_state
import server/store { InMemory, Table }
import ./facts
import ./group { Group }
import ./rows {
  Absence, Answer, Draw, Exchange, ExchangeIndexes, Exclusions, Gift, Membership, MembershipIndexes,
  Name, Note, WishList,
}
import ./rules

// An exchange's id, and then a user's.
pub type MemberKey = (Text, Text)

// An exchange's id, the recipient's, and the note's place in their conversation.
pub type NoteKey = (Text, Text, Int)

pub type Memberships = Table<MemberKey, Membership, InMemory, MembershipIndexes>

pub type State {
  pub names: Table<Text, Name> = Table(),  // by user id
  pub exchanges: Table<Text, Exchange, InMemory, ExchangeIndexes> = Table(),
  pub memberships: Memberships = Table(),
  pub answers: Table<MemberKey, Answer> = Table(),

  // main.stet lists the only functions that can look inside these rows.
  pub wish_lists: Table<MemberKey, Private<WishList>> = Table(),
  pub exclusions: Table<MemberKey, Private<Exclusions>> = Table(),
  pub gifts: Table<MemberKey, Private<Gift>> = Table(),
  pub absences: Table<MemberKey, Private<Absence>> = Table(),

  // These show who gives to whom, so their owner is the exchange, and not any person.
  pub draws: Table<Text, Private<Draw>> = Table(),  // by exchange id
  pub notes: Table<NoteKey, Private<Note>> = Table(),

  // By the id of an exchange that's run again. Each row still has the earlier one as its owner.
  pub earlier_draws: Table<Text, Private<Draw>> = Table(),
}

pub State is store.Tables

pub fn State.takes_part(self, exchange_id: Str, user_id: Str) -> Bool {
  claim result == facts.takes_part(self, exchange_id, user_id)

  @memberships.get((exchange_id, user_id)) is some(member) and member.standing != :out
}

pub fn State.is_invited(self, exchange_id: Str, user_id: Str) -> Bool {
  claim result == facts.is_invited(self, exchange_id, user_id)

  @answers.get((exchange_id, user_id)) is some(:unanswered)
    and @exchanges.get(exchange_id)?.is_inviting == true
}

pub fn State.answer(self, exchange_id: Str, user_id: Text) -> (Text, Answer)? {
  (user_id, try @answers.get((exchange_id, user_id)))
}

pub fn State.group(self, exchange_id: Str) -> Group { Group(@memberships, exchange_id) }

pub fn State.member_ids(self, exchange_id: Str) -> List<Text> {
  // Everyone who takes part is listed once, and nobody else is.
  claim every id: Text { result.has(id) == facts.takes_part(self, exchange_id, id) }
  claim result.all_distinct(id => id)

  @group(exchange_id).member_ids()
}

pub fn State.name_in(self, exchange_id: Str, user_id: Str) -> Text {
  @memberships.get((exchange_id, user_id))?.name else panic("a membership lasts with its exchange")
}

// The ids of those whom the reader's owner has excluded.
pub fn State.excluded_by(self, exchange_id: Str, reader: Reader) -> List<Text> {
  claim every id: Text {
    result.has(id) == facts.has_excluded(self, exchange_id, reader.owner, id)
  }

  stored = @exclusions.get((exchange_id, reader.owner)) else return []
  stored.read(reader)?.ids else []
}

// The id of the person whose gift the reader's owner has marked as bought. They may have a new name
// by now.
pub fn State.bought_for(self, exchange_id: Str, reader: Reader) -> Text? {
  stored = try @gifts.get((exchange_id, reader.owner))
  gift = try stored.read(reader)
  if gift.progress is :looking { none } else { gift.recipient_id }
}

// The draw of the exchange that the reader is for.
pub fn State.draw(self, reader: Reader) -> Draw? {
  claim result == facts.saved_draw(self, reader.owner)

  stored = try @draws.get(reader.owner)
  copy try stored.read(reader)
}

pub const database = saved_state.Database<State>.new()

// Users sign in with an email address that they've shown is theirs. Their session is in a cookie.
pub const store_options: saved_state.Options = saved_state.Options {
  members: members.Options { token_transport: :cookie, names: :confirmed_emails },
}

pub State is saved_state.Stored {
  keeps_members = true
  keeps_jobs = true

  // This runs after every change, and nothing is saved if a rule is broken.
  fn rules(before: State, after: State, edit tx: saved_state.Tx) {
    // A new table won't compile until it's listed here, as a reminder to give it a rule.
    State {
      names,
      exchanges: _,
      memberships: _,
      answers: _,
      wish_lists,
      exclusions: _,
      gifts,
      absences: _,
      draws,
      notes: _,
      earlier_draws: _,
    } = after

    user_id = copy tx.user_id

    kept_names = tx.keeps_rule(
      "only you set your name",
      names.all_changes(before.names, (id, _, _) => id == user_id),
    )
    proved require kept_names

    kept_exchanges = tx.keeps_rule(
      "only its organizer changes an exchange",
      rules.only_organizer_edits(before, after, user_id),
    )
    proved require kept_exchanges

    kept_reruns = tx.keeps_rule(
      "only its organizer runs an exchange again, once its day is over",
      rules.reruns_are_due(before, after, user_id, tx.now),
    )
    proved require kept_reruns

    // This one isn't proved, since the store claims nothing about an index's count.
    tx.guard_rule("nobody takes on too many exchanges", rules.organizers_have_room(before, after))

    kept_memberships = tx.keeps_rule(
      "nobody signs someone else up, and only the organizer removes them",
      rules.members_speak_for_themselves(before, after, user_id),
    )
    proved require kept_memberships

    kept_closed =
      tx.keeps_rule("nobody outside a draw joins it", rules.outsiders_stay_out(before, after))
    proved require kept_closed

    kept_history =
      tx.keeps_rule("a membership lasts with its exchange", rules.memberships_last(before, after))
    proved require kept_history

    kept_removals = tx.keeps_rule(
      "someone who was removed stays out until the link is replaced",
      rules.removals_last(before, after, user_id),
    )
    proved require kept_removals

    kept_answers = tx.keeps_rule(
      "only last time's people are invited, and only you answer for yourself",
      rules.invitees_speak_for_themselves(before, after, user_id),
    )
    proved require kept_answers

    kept_endings =
      tx.keeps_rule("an invitation ends for good", rules.invitations_end_for_good(before, after))
    proved require kept_endings

    kept_wishes = tx.keeps_rule(
      "only you change your wish list",
      rules.only_owner_edits(before.wish_lists, wish_lists, user_id, after),
    )
    proved require kept_wishes

    kept_exclusions = tx.keeps_rule(
      "only you change your exclusions",
      rules.exclusions_are_own_or_carried(before, after, user_id),
    )
    proved require kept_exclusions

    kept_gifts = tx.keeps_rule(
      "only you open your envelope",
      rules.only_owner_edits(before.gifts, gifts, user_id, after),
    )
    proved require kept_gifts

    kept_envelopes = tx.keeps_rule(
      "an envelope only gets its own giver's recipient",
      rules.envelopes_follow_draws(before, after),
    )
    proved require kept_envelopes

    kept_absences = tx.keeps_rule(
      "what someone has missed is kept for them until they're back",
      rules.absences_last(before, after),
    )
    proved require kept_absences

    kept_notes = tx.keeps_rule(
      "only you and your giver add to your notes",
      rules.only_pair_adds_notes(before, after, user_id),
    )
    proved require kept_notes

    kept_authors = tx.keeps_rule(
      "a note is saved under its real author",
      rules.notes_have_real_authors(before, after, user_id),
    )
    proved require kept_authors

    kept_draws = tx.keeps_rule(
      "only the organizer changes the draw",
      draws.all_changes(before.draws, (id, _, _) => rules.organizes(before, id, user_id)),
    )
    proved require kept_draws

    kept_last_time = tx.keeps_rule(
      "last time's pairs are the earlier draw's, and never change",
      rules.earlier_draws_are_copies(before, after),
    )
    proved require kept_last_time

    kept_one_each = tx.keeps_rule(
      "everyone gives one gift and receives one",
      draws.all_changes(before.draws, (id, _, _) => rules.is_complete(after, id)),
    )
    proved require kept_one_each

    kept_apart = tx.keeps_rule(
      "nobody draws themselves or someone they excluded",
      draws.all_changes(before.draws, (id, _, _) => rules.is_allowed(after, id)),
    )
    proved require kept_apart

    kept_recipients = tx.keeps_rule(
      "nobody excludes the person they've drawn",
      rules.exclusions_respect_draws(before, after),
    )
    proved require kept_recipients
  }

  // This runs after every change too. A new release also runs it on all the rows that it finds.
  fn invariants(before: State, after: State, edit checks: saved_state.Checks) {
    kept_records = checks.keeps_rule(
      "an exchange's last_draw agrees with its saved draw",
      rules.records_follow_draws(before, after),
    )
    proved require kept_records

    // So it's true of every exchange, and not just of those that changed.
    prove if checks.have_passed() {
      every id: Text {
        after.draws.row(id) == before.draws.row(id) or rules.record_stays_true(before, after, id)
      }
    }

    prove if checks.have_passed() {
      every id: Text {
        after.exchanges.row(id) == before.exchanges.row(id)
          or rules.record_stays_true(before, after, id)
      }
    }

    proved require if facts.records_are_true(before) and checks.have_passed() {
      facts.records_are_true(after)
    }
  }
}
