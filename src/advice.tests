// A giver's latest email about their recipient has to be right, whoever has come and gone.
import tasks
import server/scenarios { TestClient, checkpoint, kill, last_as_reply, set_peer, start, wait }
import ./exclusions
import ./giving { Envelope }
import ./helpers/actions { draw_names, mark, recipients }
import ./helpers/earlier_release { play_with_dropouts }
import ./helpers/family { Family }
import ./helpers/inbox { emails_after, emails_after_outage }
import ./helpers/known_draws { five_drawn, names, pair_and_ring }
import ./main { play }
import ./rows { News }

fn come_or_go(family: Family, everyone: [TestClient], name: Str) {
  who = everyone[names.find(name) else never]
  if family.names().has(name) { family.leave(who) } else { family.join(who, name) }
}

// Each of these leaves or comes back in turn. This lists what Bo is emailed after each.
fn bo_hears(family: Family, everyone: [TestClient], movers: [Str]) -> List<Text> {
  movers.map(name => to_bo(emails_after(() => come_or_go(family, everyone, name))))
}

fn to_bo(emails: [Text]) -> Text {
  emails.filter_map(line => line.strip_prefix("Bo: ").map(news => Text(news))).join(", ")
}

test "a giver who was told to hold off hears that their recipient came back meanwhile"
    with scenarios {
  play(() => {
    (family, everyone) = five_drawn(is_opened: true)
    expect bo_hears(family, everyone, ["Cy", "Bo", "Cy", "Bo"])
      == ["recipient_left", "", "", "recipient_back"]
  })
}

test "a giver who comes back hears that their recipient left meanwhile" with scenarios {
  play(() => {
    (family, everyone) = five_drawn(is_opened: true)
    expect bo_hears(family, everyone, ["Bo", "Cy", "Bo"]) == ["", "", "recipient_left"]
    expect emails_after(() => draw_names(family)) == ["Bo: new_name"]
    expect recipients(family, [everyone[1]]) == ["Di"]
  })
}

test "so does one who was removed, and comes back by a new link after a restart" with scenarios {
  play(() => {
    (drawn, everyone) = five_drawn(is_opened: true)
    var family = copy drawn
    expect to_bo(emails_after(() => family.remove("Bo"))) == "removed"
    expect bo_hears(family, everyone, ["Cy"]) == [""]
    family.replace_link()
    kill()
    start([])
    expect bo_hears(family, everyone, ["Bo"]) == ["recipient_left"]
    expect everyone[1].send(Server.giving.envelope(family.id)) == :dropped_out("Cy")
  })
}

test "a giver who comes back hears that the draw was undone meanwhile" with scenarios {
  play(() => {
    (family, everyone) = five_drawn(is_opened: true)
    family.leave(everyone[1])
    if each(false, true) { draw_names(family) }
    expect to_bo(emails_after(() => family.undo_draw())) == ""
    expect bo_hears(family, everyone, ["Bo", "Bo", "Bo"]) == ["undone", "", ""]
  })
}

test "a giver who comes back to find things as they were hears nothing" with scenarios {
  play(() => {
    (family, everyone) = five_drawn(is_opened: true)
    expect bo_hears(family, everyone, ["Bo", "Bo"]) == ["", ""]
    expect bo_hears(family, everyone, ["Bo", "Cy", "Cy", "Bo"]) == ["", "", "", ""]
    expect bo_hears(family, everyone, ["Cy", "Bo", "Bo"]) == ["recipient_left", "", ""]
  })
}

test "an email that's held up until a giver has left is made up for when they come back"
    with scenarios {
  play(() => {
    (family, everyone) = five_drawn(is_opened: true)
    news: Str = each("recipient_left", "recipient_back", "new_name", "undone")
    set_peer("smtp", :down)
    family.leave(everyone[2])
    if news == "recipient_back" { family.join(everyone[2], "Cy") }
    if news == "new_name" { draw_names(family) }
    if news == "undone" { family.undo_draw() }
    family.leave(everyone[1])
    expect to_bo(emails_after_outage()) == ""
    expect bo_hears(family, everyone, ["Bo", "Bo", "Bo"]) == [news, "", ""]
  })
}

test "a giver who left under an earlier release is told how things stand" with scenarios {
  play_with_dropouts(names, ["Bo", "Cy"], (family, everyone) => {
    if each(false, true) {
      expect bo_hears(family, everyone, ["Bo", "Bo", "Bo"]) == ["recipient_left", "", ""]
    } else {
      expect bo_hears(family, everyone, ["Cy", "Bo"]) == ["", "recipient_back"]
    }
  })
}

test "Bo and his recipient come back at the same time, and he's told once" with scenarios {
  play(() => {
    (family, everyone) = five_drawn(is_opened: true)
    expect bo_hears(family, everyone, ["Cy"]) == ["recipient_left"]
    simulate(only: [], () => {
      sent = emails_after(() => {
        _ = tasks.map_index(2, i => {
          if i == 0 { family.leave(everyone[1]) }
          family.join(everyone[1 + i], names[1 + i])
        })
      })

      expect to_bo(sent) == "recipient_back"
    })
  })
}

test "a giver whose new name was never emailed isn't told to carry on" with scenarios {
  play(() => {
    (family, everyone) = five_drawn(pair_and_ring, is_opened: true)
    [ann, bo, cy, di, ed] = everyone else never
    for who in [di, ed] { mark(family, who, :bought) }
    _ = emails_after(() => family.leave(ann))

    set_peer("smtp", :down)
    draw_names(family)
    family.leave(cy)
    expect to_bo(emails_after_outage()) == "recipient_left"
    wait(1h)
    expect bo_hears(family, everyone, ["Cy"]) == ["new_name"]
    expect bo.send(Server.giving.envelope(family.id)) == :sealed("Ed")
  })
}

test "a giver is only told to carry on once they've opened their new name" with scenarios {
  play(() => {
    (family, everyone) = five_drawn(is_opened: true)
    family.leave(everyone[2])
    expect to_bo(emails_after(() => draw_names(family))) == "new_name"
    expect bo_hears(family, everyone, ["Di", "Di"]) == ["recipient_left", "new_name"]
    expect bo_hears(family, everyone, ["Di", "Bo", "Di", "Bo"])
      == ["recipient_left", "", "", "new_name"]

    expect recipients(family, [everyone[1]]) == ["Di"]
    expect bo_hears(family, everyone, ["Di", "Di"]) == ["recipient_left", "recipient_back"]
  })
}

test "a giver who has never opened their envelope is sent there before they carry on"
    with scenarios {
  play(() => {
    has_opened = each(false, true)
    (family, everyone) = five_drawn(is_opened: has_opened)
    since = checkpoint()
    expect bo_hears(family, everyone, ["Cy", "Cy"]) == ["recipient_left", "recipient_back"]
    email = last_as_reply(since.outgoing_calls("MAIL Bo@example.com"))
    expect email.contains("Open your envelope first") == not has_opened
  })
}

// The fake relay lists an email when it's offered, which is five seconds before it takes this one.
test "an email that the relay is slow to take isn't overtaken by a later one" with scenarios {
  play(() => {
    (family, everyone) = five_drawn(is_opened: true)
    since = checkpoint()
    set_peer("smtp", :slow(5s))
    family.leave(everyone[2])
    wait(1s)
    set_peer("smtp", :ok)
    family.join(everyone[2], "Cy")
    wait(1m)

    [first, second] = since.outgoing_calls("MAIL Bo@example.com") else never
    expect first.contains("has dropped out") and second.contains("is back")
    expect second.at >= first.at + 5_000
  })
}

// ## Any story
//
// This has no rule for who is emailed when. It only holds each inbox against its owner's envelope.

// Most of these are about Bo, since it takes several in a row to mislead someone.
type Event =
  | bo_comes_or_goes
  | his_recipient_comes_or_goes
  | someone_comes_or_goes(Person)
  | envelopes_are_opened
  | draw
  | undo
  | relay_fails_or_recovers
  | crash

type Person = Int where 0 <= it <= 4

const about_recipient: List<News> = [:new_name, :recipient_left, :recipient_back, :undone]

table agrees(latest: News, envelope: Envelope) -> Bool {
  :undone         | :empty                      => true
  :recipient_left | :dropped_out(_)             => true
  :new_name       | :sealed(_) or :opened(_)    => true
  :recipient_back | :sealed(none) or :opened(_) => true
  _               | _                           => false
}

data Watch {
  family: Family,
  everyone: List<TestClient>,
  latest: List<News> = List.filled(5, News.new_name),
  bo_has: Text = "Cy",
  is_relay_down: Bool = false,
}

fn Watch.present(self) -> List<Text> { @family.names() }

// Those who are shut out by a draw stay away.
fn Watch.come_or_go(self, name: Str) {
  _ = come_or_go(@family, @everyone, name) catch e {
    expect e.message.starts_with("Names have been drawn")
  }
}

fn Watch.draw(edit self) {
  if @family.overview().stage is :drawn or @present().size < 2 { return }
  draw_names(@family)
  if @present().has("Bo") {
    @bo_has = @present().first_where(name => @has_bo_drawn(name)) else never
  }
}

// This leaves his envelope sealed, by going on the rule that he can't exclude his recipient.
fn Watch.has_bo_drawn(self, name: Str) -> Bool {
  replies = [true, false].map(is_excluded => {
    @everyone[1].post_call(Server.exclusions.set(@family.id, @family.id_of(name), is_excluded))
  })

  replies[0].contains("You've already drawn")
}

fn Watch.act(edit self, event: Event) {
  match event {
    :bo_comes_or_goes => @come_or_go("Bo")
    :his_recipient_comes_or_goes => @come_or_go(@bo_has)
    :someone_comes_or_goes(person) => @come_or_go(names[person])
    :envelopes_are_opened =>
      _ = recipients(@family, @present().map(name => copy @everyone[names.find(name) else never]))
    :draw => @draw()
    :undo => if @family.overview().stage is not :gathering { @family.undo_draw() }
    :relay_fails_or_recovers => {
      @is_relay_down = not @is_relay_down
      set_peer("smtp", if @is_relay_down { :down } else { :ok }, optional: true)
      wait(30m)
    }
    :crash => {
      kill()
      start([])
    }
  }
}

fn Watch.follow(edit self, event: Event) {
  // Those but Bo come back before a fresh draw, so that a story doesn't run out of people.
  if event is :draw and @family.overview().stage is :gathering {
    others: List<Person> = [0, 2, 3, 4]
    for person in others.filter(it => not @present().has(names[it])) {
      @follow(:someone_comes_or_goes(person))
    }
  }

  sent = emails_after(() => @act(event))
  if @is_relay_down { return }

  present = @present()
  for i, name in names {
    heard = sent.filter_map(line => about_recipient.first_where(it => line == "{name}: {it.name}"))
    if not present.has(name) {
      expect heard.is_empty()
      continue
    }

    if heard.last() is some(news) { @latest[i] = news }
    envelope = @everyone[i].send(Server.giving.envelope(@family.id))
    for news in heard + [@latest[i]] { expect agrees(news, envelope) }
  }
}

test "whoever takes part has a latest email that agrees with their envelope" (
  stories: [[Event; 8]; 4],
) with scenarios {
  set_time_limit(5m)
  play(() => {
    (family, everyone) = five_drawn(is_opened: true)
    var watch = Watch { family, everyone }
    for story in stories {
      for event in story { watch.follow(event) }
      if watch.is_relay_down { watch.follow(:relay_fails_or_recovers) }
      if not watch.present().has("Bo") { watch.follow(:bo_comes_or_goes) }
    }
  })
}
