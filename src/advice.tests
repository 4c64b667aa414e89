// A giver's latest email about their recipient has to be right, whoever has come and gone.
import server/scenarios { TestClient, set_peer, wait }
import ./draws { draw_names, recipients }
import ./family { Family }
import ./main { play }
import ./news { emails_after, emails_after_outage, names }
import ./reruns { last_time }

// Ann has Bo, Bo has Cy, Cy has Di, Di has Ed and Ed has Ann, and all have opened their envelopes.
fn opened_ring() -> (Family, List<TestClient>) {
  (family, everyone) = last_time()
  _ = recipients(family, everyone)
  wait(10s)
  (family, everyone)
}

fn come_or_go(family: Family, everyone: [TestClient], name: Str) {
  who = everyone[names.find(name) else never]
  if family.names().has(name) { family.leave(who) } else { family.join(who, name) }
}

// Each of these leaves or comes back in turn. This lists what Bo is emailed after each.
fn bo_hears(family: Family, everyone: [TestClient], movers: [Str]) -> List<Text> {
  movers.map(name => to_bo(emails_after(() => come_or_go(family, everyone, name))))
}

fn to_bo(emails: [Text]) -> Text {
  emails.filter_map(line => line.strip_prefix("Bo: ").map(news => Text(news))).join(", ")
}

test "a giver who was told to hold off hears that their recipient came back meanwhile"
    with scenarios {
  play(() => {
    (family, everyone) = opened_ring()
    expect bo_hears(family, everyone, ["Cy", "Bo", "Cy", "Bo"])
      == ["recipient_left", "", "", "recipient_back"]
  })
}

test "a giver who comes back hears that their recipient left meanwhile" with scenarios {
  play(() => {
    (family, everyone) = opened_ring()
    expect bo_hears(family, everyone, ["Bo", "Cy", "Bo"]) == ["", "", "recipient_left"]
    expect emails_after(() => draw_names(family)) == ["Bo: new_name"]
    expect recipients(family, [everyone[1]]) == ["Di"]
  })
}

test "a giver who comes back hears that the draw was undone meanwhile" with scenarios {
  play(() => {
    (family, everyone) = opened_ring()
    family.leave(everyone[1])
    if each(false, true) { draw_names(family) }
    expect to_bo(emails_after(() => family.undo_draw())) == ""
    expect bo_hears(family, everyone, ["Bo", "Bo", "Bo"]) == ["undone", "", ""]
  })
}

test "a giver who comes back to find things as they were hears nothing" with scenarios {
  play(() => {
    (family, everyone) = opened_ring()
    expect bo_hears(family, everyone, ["Bo", "Bo"]) == ["", ""]
    expect bo_hears(family, everyone, ["Bo", "Cy", "Cy", "Bo"]) == ["", "", "", ""]
    expect bo_hears(family, everyone, ["Cy", "Bo", "Bo"]) == ["recipient_left", "", ""]
  })
}

test "an email that's held up until a giver has left is made up for when they come back"
    with scenarios {
  play(() => {
    (family, everyone) = opened_ring()
    news: Str = each("recipient_left", "recipient_back", "new_name", "undone")
    set_peer("smtp", :down)
    family.leave(everyone[2])
    if news == "recipient_back" { family.join(everyone[2], "Cy") }
    if news == "new_name" { draw_names(family) }
    if news == "undone" { family.undo_draw() }
    family.leave(everyone[1])
    expect to_bo(emails_after_outage()) == ""
    expect bo_hears(family, everyone, ["Bo", "Bo", "Bo"]) == [news, "", ""]
  })
}
