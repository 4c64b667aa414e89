import calls { Edit }
import tasks
import test_tabs { css, open_tab }
import server/scenarios { anonymous, becomes_true }
import ./exchanges
import ./helpers/accounts { signed_up }
import ./helpers/family { Family, details }
import ./helpers/screens { sign_up_by_form }
import ./main { play }
import ./overview

test "a stranger can't tell that an exchange exists, and a member can't run it" with scenarios {
  play(() => {
    family = Family()
    (bo, stranger) = (family.add("Bo"), signed_up("Mal"))
    expect stranger.send(Server.overview.one(family.id)) fails e and e.kind is :not_found
    expect stranger.send(Server.invitations.accept(family.id, "Mal")) fails e
      and e.kind is :not_found
    expect family.join(anonymous(), "Mal") fails e and e.kind is :signed_out

    renaming = Server.exchanges.update(family.id, Edit.of(details(), details("Bo's swap")))
    expect bo.send(renaming) fails e and e.message == "Only the organizer can do that."
    expect bo.send(Server.invitations.code(family.id)) fails e and e.kind is :forbidden
    expect bo.send(Server.invitations.replace_code(family.id)) fails e and e.kind is :forbidden
  })
}

test "joining twice changes nothing" with scenarios {
  play(() => {
    family = Family()
    family.join(family.add("Bo"), "Robert")
    expect family.names() == ["Ann", "Bo"]
  })
}

test "of three who join by the same name at once, one gets it" with scenarios {
  play(() => {
    family = Family()
    (sams, names) = (["one", "two", "three"].map(it => signed_up(it)), ["Sam", "sam", "SAM "])
    replies =
      tasks.map_index(3, i => sams[i].post_call(Server.invitations.accept(family.code, names[i])))
    expect replies.count(reply => reply.contains("already joined by that name")) == 2
    expect family.names().size == 2
  })
}

test "a second space doesn't make a new name" with scenarios {
  play(() => {
    family = Family()
    family.join(signed_up("one"), "Sam B")
    expect family.join(signed_up("two"), "Sam  B") fails e
      and e.message.contains("already joined by that name")
  })
}

// Each row has ways to type one part of "Zoë B" that a reader wouldn't tell apart.
const spellings: List<List<Text>> = [
  ["Z", "z", " Z"],
  ["o", "O"],
  ["ë", "Ë", "e\u{308}"],
  [" ", "  ", "\t", "\n", "\u{a0}", "\u{2009}", " \u{200b} "],
  ["B", "b", "B "],
]

const unseen: List<Text> = [
  "",
  "\u{ad}",
  "\u{200b}",
  "\u{200d}",
  "\u{200e}",
  "\u{2060}",
  "\u{feff}",
]

test "a name is taken however it's typed, and one that reads differently is free" (
  picks: [(u8, u8); 5],
) {
  var typed = ""
  for i, ways in spellings {
    (way, extra) = picks[i]
    typed += ways[Int(way) % ways.size] + unseen[Int(extra) % unseen.size]
  }

  var db = State {}
  db.memberships.put(("swap", "zoe"), Membership { name: typed })
  group = db.group("swap")
  expect check_name_is_free(group, "other", "Zoë B") fails _
  expect check_name_is_free(group, "other", typed) fails _
  for name in ["Zoe B", "ZoëB", "Zoë", "Zoë C"] { check_name_is_free(group, "other", name) }
  check_name_is_free(group, "zoe", "Zoë B")
}

test "an exchange has room for 200, not counting dropouts" {
  var db = State {}
  db.memberships.put(("swap", "gone"), Membership { name: "Gone", standing: :out })
  for number in 0..200 {
    check_has_room(db, "swap")
    db.memberships.put(("swap", "{number}"), Membership { name: "Someone" })
  }

  expect check_has_room(db, "swap") fails e and e.message.contains("is full")
}

// ## Through the page

test "a visitor follows a link, signs up and joins, as the organizer watches"
    with scenarios, test_tabs {
  play(() => {
    family = Family()
    _ = family.add("Cy")
    organizer = family.open(family.ann)
    organizer.click("Copy link")
    expect organizer.copied() is some(link) and link.ends_with("/join/{family.code}")

    tab = open_tab("/join/{family.code}", browser: "phone")
    expect tab.is_visible("Ann invites you to") and tab.is_visible("2 people so far")
    sign_up_by_form(tab, "Robert")
    expect tab.value("What does this group call you?") == "Robert"
    tab.type("What does this group call you?", "bo")
    tab.click("Join the exchange")
    expect tab.texts(css(".people .name")) == ["Ann", "bo (you)", "Cy"]
    expect not tab.is_visible("Copy link")
    expect becomes_true(5s, () => organizer.is_visible("3 people taking part"))

    tab.visit("/")
    expect tab.is_visible("3 people · Organized by Ann")
    tab.visit("/join/{family.code}")
    tab.click("Open the exchange")
    expect tab.address() == "/exchanges/{family.id}"
  })
}

test "a link stops working when it's replaced" with scenarios, test_tabs {
  play(() => {
    family = Family()
    organizer = family.open(family.ann)
    organizer.click("Replace this link")
    organizer.click("Replace it")
    new_code = family.ann.send(Server.invitations.code(family.id))
    expect organizer.value("Invitation link").ends_with("/join/{new_code}")

    bo = signed_up("Bo")
    expect bo.open_tab("/join/{family.code}").has_text(css("h1"), "Ask the organizer for a new one")
    expect family.join(bo, "Bo") fails e and e.kind is :not_found
    expect bo.send(Server.invitations.accept(new_code, "Bo")) == family.id
  })
}

test "someone who comes back is offered the name that the group knows" with scenarios, test_tabs {
  play(() => {
    family = Family()
    margaret = signed_up("Margaret")
    family.join(margaret, "Grandma")
    family.leave(margaret)
    margaret.open_tab("/join/{family.code}").click("Join the exchange")
    expect family.names() == ["Ann", "Grandma"]
  })
}
