// The server's tables, and the rules that every change to them has to follow.
import server/members
import server/private_rows { Private }
import server/saved_state
import server/store { InMemory, Table }
import ./rows {
  Exchange, ExchangeIndexes, Exclusions, Membership, MembershipIndexes, Name, WishList,
}
import ./rules

// An exchange's id, and then a user's.
pub type MemberKey = (Text, Text)

pub type State {
  pub names: Table<Text, Name> = Table(),  // by user id
  pub exchanges: Table<Text, Exchange, InMemory, ExchangeIndexes> = Table(),
  pub memberships: Table<MemberKey, Membership, InMemory, MembershipIndexes> = Table(),

  // main.stet lists the only functions that can look inside these rows.
  pub wish_lists: Table<MemberKey, Private<WishList>> = Table(),
  pub exclusions: Table<MemberKey, Private<Exclusions>> = Table(),
}

pub State is store.Tables

pub fn State.takes_part(self, exchange_id: Str, user_id: Str) -> Bool {
  @memberships.get((exchange_id, user_id)) is some(member) and member.standing != :out
}

// The ids of those who take part, in order.
pub fn State.member_ids(self, exchange_id: Str) -> List<Text> {
  ever_joined = @memberships.all().under(exchange_id).keys().map(key => key.1)
  ever_joined.filter(id => @takes_part(exchange_id, id))
}

pub fn State.name_in(self, exchange_id: Str, user_id: Str) -> Text {
  @memberships.get((exchange_id, user_id))?.name else panic("a membership lasts with its exchange")
}

pub const database = saved_state.Database<State>.new()

// Users sign in with an email address that they've shown is theirs. Their session is in a cookie.
pub const store_options: saved_state.Options = saved_state.Options {
  members: members.Options { token_transport: :cookie, names: :confirmed_emails },
}

pub State is saved_state.Stored {
  keeps_members = true
  keeps_jobs = true

  // This runs after every change, and nothing is saved if a rule is broken.
  fn rules(before: State, after: State, edit tx: saved_state.Tx) {
    // A new table won't compile until it's listed here, as a reminder to give it a rule.
    State { names, exchanges: _, memberships: _, wish_lists, exclusions } = after
    user_id = copy tx.user_id

    kept_names = tx.keeps_rule(
      "only you set your name",
      names.all_changes(before.names, (id, _, _) => id == user_id),
    )
    proved require kept_names

    kept_exchanges = tx.keeps_rule(
      "only its organizer changes an exchange",
      rules.only_organizer_edits(before, after, user_id),
    )
    proved require kept_exchanges

    kept_memberships = tx.keeps_rule(
      "nobody signs someone else up, and only the organizer removes them",
      rules.members_speak_for_themselves(before, after, user_id),
    )
    proved require kept_memberships

    kept_wishes = tx.keeps_rule(
      "only you change your wish list",
      rules.only_owner_edits(before.wish_lists, wish_lists, user_id),
    )
    proved require kept_wishes

    kept_exclusions = tx.keeps_rule(
      "only you change your exclusions",
      rules.only_owner_edits(before.exclusions, exclusions, user_id),
    )
    proved require kept_exclusions
  }
}
