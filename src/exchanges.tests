import test_tabs { css, open_tab }
import server/private_rows { Private }
import server/scenarios { TestClient, anonymous, kill, start, wait }
import ./helpers/accounts { signed_up }
import ./helpers/actions { recipients, wish_for }
import ./helpers/family { Family, details, new_exchange }
import ./helpers/known_draws { ring }
import ./helpers/screens { sign_up_by_form }
import ./main { play }
import ./membership
import ./notes
import ./overview

test "an exchange is created once, even if it's sent again after a restart" with scenarios {
  play(() => {
    ann = signed_up("Ann")
    same_call = ann.with_header("idempotency-key", "first")
    id = new_exchange(same_call)
    kill()
    start([])
    expect new_exchange(same_call) == id
    expect ann.send(Server.overview.mine()).map(it => it.id) == [id]
    expect signed_up("Bo").send(Server.overview.mine()).is_empty()
    expect new_exchange(anonymous()) fails e and e.kind is :signed_out
  })
}

test "a day is refused once it's over everywhere" with scenarios {
  play(() => {
    ann = signed_up("Ann")
    creating = Server.exchanges.create(details(day: "2027-02-28"))
    _ = ann.send(creating)
    wait(3h)
    expect ann.send(creating) fails e and e.message == "That day has already passed."
  })
}

test "nobody organizes more than 50 exchanges" with scenarios {
  play(() => {
    ann = signed_up("Ann")
    for _ in 0..50 { _ = new_exchange(ann) }
    expect new_exchange(ann) fails e and e.message.contains("up to 50 exchanges")
  })
}

test "nor is anyone handed a 51st" with scenarios {
  play(() => {
    family = Family()
    bo = family.add("Bo")
    for _ in 0..49 { _ = new_exchange(bo) }
    family.ann.send(Server.membership.hand_over(family.id, family.id_of("Bo")))

    for _ in 0..50 { _ = new_exchange(family.ann) }
    expect bo.send(Server.membership.hand_over(family.id, family.id_of("Ann"))) fails e
      and e.message.contains("up to 50 exchanges")
  })
}

test "an exchange that's over can be renamed, but not moved to another past day" with scenarios {
  play(() => {
    ann = signed_up("Ann")
    (first, renamed) = (details(day: "2027-03-01"), details("Last year", day: "2027-03-01"))
    id = ann.send(Server.exchanges.create(first))
    wait(72h)
    expect ann.send(Server.exchanges.update(id, Edit.of(first, renamed))) == renamed
    moving = Edit.of(renamed, details(day: "2027-03-02"))
    expect ann.send(Server.exchanges.update(id, moving)) fails e
      and e.message == "That day has already passed."
  })
}

test "erasing an exchange takes all of its rows, and none of another's" {
  var db = State {}
  for id in ["swap", "swap-2"] {
    link = JoinLink { code: id }
    db.exchanges.put(id, Exchange { details: details(), organizer_id: "ann", link })
    db.memberships.put((id, "ann"), Membership { name: "Ann" })
    db.answers.put((id, "bo"), :declined)
    db.wish_lists.put((id, "ann"), Private("ann", rows.WishList {}))
    db.exclusions.put((id, "ann"), Private("ann", rows.Exclusions { ids: [] }))
    db.gifts.put((id, "ann"), Private("ann", rows.Gift { recipient_id: "bo" }))
    db.absences.put((id, "bo"), Private("bo", rows.Absence { needless: none }))
    db.draws.put(id, Private(id, rows.Draw { giver_ids: [], recipient_ids: [] }))
    db.earlier_draws.put(id, Private("old", rows.Draw { giver_ids: [], recipient_ids: [] }))
    db.notes.put((id, "ann", 0), Private(id, rows.Note { author_id: "ann", text: "Hello" }))
  }

  erase(edit db, "swap")
  State {
    names: _,
    exchanges,
    memberships,
    answers,
    wish_lists,
    exclusions,
    gifts,
    absences,
    draws,
    notes,
    earlier_draws,
  } = db

  expect exchanges.all().keys() == ["swap-2"]
  expect [memberships.size(), answers.size(), wish_lists.size(), exclusions.size()] == [1, 1, 1, 1]
  expect [gifts.size(), draws.size(), notes.size(), earlier_draws.size()] == [1, 1, 1, 1]
  expect absences.size() == 1
}

// ## Through the page

test "a newcomer signs up and sets up an exchange" with scenarios, test_tabs {
  play(() => {
    tab = open_tab("/")
    sign_up_by_form(tab, "Ann")
    expect tab.is_visible("No exchanges yet")
    tab.click("New exchange")
    tab.type("Name of the exchange", "Family swap")
    tab.type("Gift day", "2027-01-01")
    tab.click("Create exchange")
    expect tab.is_visible("That day has already passed.")
    tab.type("Gift day", "2027-03-20")
    tab.click("Create exchange")
    expect tab.texts(css("h1")) == ["Family swap"]
    expect tab.texts(css(".people .name")) == ["Ann (you)"]
  })
}

test "the first screen has the next exchange first, and past ones apart" with scenarios, test_tabs {
  play(() => {
    ann = signed_up("Ann")
    for (title, day) in [("Office", "20"), ("Choir", "01"), ("Cousins", "03"), ("Street", "02")] {
      _ = ann.send(Server.exchanges.create(details(title, day: "2027-03-{day}")))
    }

    wait(24h)
    tab = ann.open_tab("/")
    expect tab.texts(css(".upcoming h3")) == ["Street", "Cousins", "Office"]
    expect tab.texts(css(".countdown")) == ["Today", "Tomorrow", "In 18 days"]
    expect tab.texts(css(".past h3")) == ["Choir"]
    expect tab.texts(css(".past .facts li")) == ["March 1, 2027", "$25"]
  })
}

test "the first screen has the latest of the past exchanges first" with scenarios, test_tabs {
  play(() => {
    ann = signed_up("Ann")
    for (title, day) in [("Choir", "01"), ("Street", "03"), ("Cousins", "02"), ("Office", "20")] {
      _ = ann.send(Server.exchanges.create(details(title, day: "2027-03-{day}")))
    }

    wait(96h)
    tab = ann.open_tab("/")
    expect tab.texts(css(".upcoming h3")) == ["Office"]
    expect tab.texts(css(".past h3")) == ["Street", "Cousins", "Choir"]
  })
}

// A screen's text has each empty field as <Label: "">.
fn empty_fields(screen: Str) -> List<Text> {
  screen.split('<').list().filter_map(piece => {
    (label, rest) = piece.cut_text(`: "">`)
    rest.map(_ => Text(label))
  })
}

// This finds the fields by itself, including any that's added later.
test "each tab keeps what's typed in it while another is open" with scenarios, test_tabs {
  play(() => {
    family = Family()
    _ = recipients(family, ring(family, ["Bo"]))
    tab = family.open(family.ann)
    parts = tab.texts(css("[role=tab]"))
    var field_count = 0
    for part in parts {
      tab.click(part)
      for label in empty_fields(tab.screen()) {
        if tab.attribute(label, "role") == "combobox" { continue }  // That's only a search.
        tab.type(label, "In {part}")
        field_count += 1
      }

      as_left = tab.screen()
      for other in parts + [part] { tab.click(other) }
      expect tab.screen() == as_left
    }

    expect field_count >= 5
  })
}

test "an edit doesn't overwrite one from another device" with scenarios, test_tabs {
  play(() => {
    ann = signed_up("Ann")
    id = new_exchange(ann)
    tab = ann.open_tab("/exchanges/{id}")
    tab.click("Exchange options")
    tab.click("Edit details")
    tab.type("Budget (optional)", "$40")
    tab.click("Save")
    expect tab.texts(css(".facts li")) == ["March 20, 2027", "In 19 days", "$40"]

    stale = Edit.of(details(), details("Renamed"))
    expect ann.send(Server.exchanges.update(id, stale)) fails e and e.code == "changed_elsewhere"
  })
}

test "only the organizer deletes an exchange, and their others stay" with scenarios, test_tabs {
  play(() => {
    family = Family()
    [ann, bo, _] = ring(family, ["Bo", "Cy"]) else never
    wish_for(family, bo, "Kite")
    bo.send(Server.notes.send_to_giver(family.id, "Hello"))
    expect recipients(family, [bo]) == ["Cy"]
    _ = ann.send(Server.exchanges.create(details("Office")))
    expect bo.send(Server.exchanges.delete(Seen.of(family.overview().roster))) fails e
      and e.kind is :forbidden

    tab = family.open(ann)
    tab.click("Exchange options")
    tab.click("Delete the exchange")
    tab.click("Delete it")
    expect tab.texts(css(".parcel h3")) == ["Office"]
    expect family.open(bo).is_visible("You aren't in this exchange, or it has been deleted.")
    expect family.join(bo, "Bo") fails e and e.kind is :not_found
  })
}
