// Invitations, which each ask one person to an exchange that's run again, and their answers. The
// link that anyone may hold is in invitations.stet.
import calls
import unicode
import server/backend { User }
import ./access
import ./access { Viewer }
import ./exchanges { Details }
import ./facts
import ./group { Group }
import ./rows { Answer, Exchange }
import ./state { State }

// This has only what its link shows. They join by that link, as anyone does.
pub data OpenInvitation { key code: Text, details: Details, organizer_name: Text, headcount: Int }

export query mine(user: User, db: State) -> List<OpenInvitation> {
  access.exchange_ids(db, user).filter_map(id => open_invitation(db, user, id))
}

pub fn open_invitation(db: State, user: User, id: Str) -> OpenInvitation? {
  claim (result is not none) == facts.is_invited(db, id, user.id)

  exchange = try access.exchange_by_invitation(db, user, id)
  OpenInvitation {
    code: exchange.link.code,
    details: exchange.details,
    organizer_name: db.name_in(id, exchange.organizer_id),
    headcount: db.member_ids(id).size,
  }
}

// The link only says which exchange this is. Holding it doesn't make someone invited.
export mutation decline(user: User, edit db: State, code: Text) {
  (id, _) = access.exchange_by_link(db, user, code)
  if access.exchange_by_invitation(db, user, id) is none {
    fail calls.not_found("This invitation has ended.")
  }

  db.answers.put((id, user.id), :declined)
}

// Someone has `lapsed` if their invitation ended before they answered.
pub type Status = waiting | lapsed | declined

pub data Invitee { key id: Text, name: Text, status: Status }

// Those who were invited and haven't joined. It's empty for anyone but the organizer.
pub fn not_joined(db: State, viewer: Viewer) -> List<Invitee> {
  if viewer.exchange.earlier is none { return [] }
  group = db.group(viewer.exchange_id)
  by_name(viewer.exchange, group, access.answers(db, viewer, group.everyone_ids()))
}

fn by_name(exchange: Exchange, group: Group, answers: [(Text, Answer)]) -> List<Invitee> {
  everyone = answers.map(((id, answer)) => Invitee {
    id,
    name: group.membership(id).name,
    status: match answer {
      :declined => :declined
      :unanswered => if exchange.is_inviting { :waiting } else { :lapsed }
    },
  })

  everyone.sorted_by(invitee => unicode.name_key(invitee.name))
}
