// Everyone who has ever joined one exchange. There are no secrets in it, so whatever is worked out
// from a Group alone is safe to show to all of them.
import ./rows { Membership }
import ./state { Memberships }

pub type Group { everyone: List<(Text, Membership)> }

pub fn Group.new(memberships: Memberships, exchange_id: Str) -> Group {
  joined = memberships.all().under(exchange_id).to_list()
  Group { everyone: joined.map(((key, membership)) => (key.1, membership)) }
}

// The ids of those who take part, in order.
pub fn Group.member_ids(self) -> List<Text> {
  @everyone.filter(((_, membership)) => membership.standing != :out).map(((id, _)) => id)
}

pub fn Group.membership(self, user_id: Str) -> Membership {
  @everyone.first_where(((id, _)) => id == user_id)?.1
    else panic("a membership lasts with its exchange")
}
