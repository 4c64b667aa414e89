// The server's tables, and the rules that every change to them has to follow.
import server/members
import server/saved_state
import server/store { InMemory, Table }
import ./rows { Exchange, ExchangeIndexes, Name }
import ./rules

pub type State {
  pub names: Table<Text, Name> = Table(),  // by user id
  pub exchanges: Table<Text, Exchange, InMemory, ExchangeIndexes> = Table(),
}

pub State is store.Tables

pub const database = saved_state.Database<State>.new()

// Users sign in with an email address that they've shown is theirs. Their session is in a cookie.
pub const store_options: saved_state.Options = saved_state.Options {
  members: members.Options { token_transport: :cookie, names: :confirmed_emails },
}

pub State is saved_state.Stored {
  keeps_members = true
  keeps_jobs = true

  // This runs after every change, and nothing is saved if a rule is broken.
  fn rules(before: State, after: State, edit tx: saved_state.Tx) {
    // A new table won't compile until it's listed here, as a reminder to give it a rule.
    State { names, exchanges: _ } = after
    user_id = copy tx.user_id

    kept_names = tx.keeps_rule(
      "only you set your name",
      names.all_changes(before.names, (id, _, _) => id == user_id),
    )
    proved require kept_names

    kept_exchanges = tx.keeps_rule(
      "only its organizer changes an exchange",
      rules.only_organizer_edits(before, after, user_id),
    )
    proved require kept_exchanges
  }
}
