// Everyone who has ever joined one exchange, or an earlier run of it. There are no secrets in it,
// so whatever is worked out from a Group alone is safe to show to all of them.
import unicode
import ./rows { Membership }
import ./state { Memberships }

pub type Group { everyone: List<(Text, Membership)> }
  claim @everyone.all_distinct(person => person.0)

pub fn Group.new(memberships: Memberships, exchange_id: Str) -> Group {
  claim every person in result.everyone { memberships.row((exchange_id, person.0)) == person.1 }
  claim every id: Text {
    if memberships.row((exchange_id, id)) is not none {
      any person in result.everyone { person.0 == id }
    }
  }

  joined = memberships.all().under(exchange_id).to_list()
  spec keys = joined.map(row => row.0)
  prove every key in keys { key.0 == exchange_id }
  prove keys.all_distinct(key => key)
  prove every id: Text {
    if memberships.row((exchange_id, id)) is not none { keys.has((exchange_id, id)) }
  }

  prove every i, row in joined { row.0 == keys[i] and row.0.0 == exchange_id }
  Group { everyone: joined.map(((key, membership)) => (key.1, membership)) }
}

pub fn Group.everyone_ids(self) -> List<Text> { @everyone.map(((id, _)) => id) }

// The ids of those who take part, in order.
pub fn Group.member_ids(self) -> List<Text> {
  claim every id in result {
    any person in @everyone { person.0 == id and person.1.standing != :out }
  }

  claim every person in @everyone { person.1.standing == :out or result.has(person.0) }
  claim result.all_distinct(id => id)

  @everyone.filter(((_, membership)) => membership.standing != :out).map(((id, _)) => id)
}

pub fn Group.membership(self, user_id: Str) -> Membership {
  @everyone.first_where(((id, _)) => id == user_id)?.1
    else panic("a membership lasts with its exchange")
}

// Whether anyone but this user has ever joined by this name.
pub fn Group.has_namesake(self, user_id: Str, name: Str) -> Bool {
  // The proof that joining keeps the secrets needs the same group to give the same answer.
  claim result == @has_namesake(user_id, name)

  key = as_read(name)
  @everyone.any(((id, membership)) => id != user_id and as_read(membership.name) == key)
}

// A reader doesn't tell names apart by their case, extra spaces or invisible characters.
fn as_read(name: Str) -> Text {
  visible = unicode.split_where(name, unicode.is_default_ignorable).join("")
  unicode.name_key(unicode.words(visible).join(" "))
}
