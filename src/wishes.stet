// A member's own wish list.
import calls { Edit, Seen }
import server/backend { User }
import server/private_rows { Private }
import ../share/limits { max_wishes }
import ./access
import ./rows { WishList }
import ./state { State }

pub type Wish = rows.Wish
pub type WishDetails = rows.WishDetails

export query mine(user: User, db: State, id: Text) -> List<Wish> {
  favorites_first(access.own_wishes(db, access.member(db, user, id)))
}

pub fn favorites_first(list: WishList) -> List<Wish> {
  list.wishes.sorted_by(wish => not wish.details.is_favorite)
}

export mutation add(user: User, edit db: State, id: Text, details: WishDetails) {
  member = access.member(db, user, id)
  var list = access.own_wishes(db, member)
  if list.wishes.size >= max_wishes {
    fail calls.invalid("A list has room for {max_wishes} wishes. Remove one first.")
  }

  list.ever_added += 1
  list.wishes.push(Wish { number: list.ever_added, details })
  db.wish_lists.put(member.key(), Private(member.id, list))
}

export mutation update(
  user: User,
  edit db: State,
  id: Text,
  number: Int,
  change: Edit<WishDetails>,
) -> WishDetails {
  member = access.member(db, user, id)
  var list = access.own_wishes(db, member)
  at = list.wishes.find_where(wish => wish.number == number)
    else fail calls.not_found("That wish has been removed.")

  details = change.over(list.wishes[at].details)
  list.wishes[at].details = details
  db.wish_lists.put(member.key(), Private(member.id, list))
  details
}

export mutation remove(user: User, edit db: State, id: Text, seen: Seen<Wish>) {
  member = access.member(db, user, id)
  var list = access.own_wishes(db, member)
  at = list.wishes.find_where(wish => wish.number == seen.value.number) else return
  seen.check_unchanged(list.wishes[at])
  _ = list.wishes.remove(at)
  db.wish_lists.put(member.key(), Private(member.id, list))
}
