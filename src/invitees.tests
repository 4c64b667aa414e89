// The invitations to an exchange that's run again.
import tasks
import test_tabs { css }
import server/scenarios { TestClient, checkpoint, last_as_reply, set_peer, wait }
import ./exclusions
import ./helpers/actions {
  draw_names, end_gift_day, recipients, rerunning, run_again, say_no, statuses,
}
import ./helpers/earlier_release { play_with_latecomer }
import ./helpers/family { Family, details }
import ./helpers/inbox { emails_after, emails_after_outage }
import ./helpers/known_draws { five_drawn }
import ./helpers/screens { question_after }
import ./invitations
import ./main { play }
import ./membership
import ./overview

fn codes(who: TestClient) -> List<Text> { who.send(Server.invitees.mine()).map(it => it.code) }

test "each ticked person gets one email with the link, and an invitation" with scenarios {
  play(() => {
    (earlier, everyone) = five_drawn()
    end_gift_day(earlier)
    ticked = ["Bo", "Cy", "Di", "Bo"].map(name => earlier.id_of(name))
    since = checkpoint()
    var id = ""
    expect emails_after(() => { id = earlier.ann.send(rerunning(earlier, ticked)) })
      == ["Bo: invited", "Cy: invited", "Di: invited"]

    family = Family.of(earlier.ann, id)
    email = last_as_reply(since.outgoing_calls("MAIL Bo@example.com")).body
    expect email.contains("https://app.example/join/{family.code}") and not email.contains(id)
    expect everyone.map(who => codes(who).size) == [0, 1, 1, 1, 0] and family.names() == ["Ann"]
    expect everyone[1].send(Server.invitees.mine()) == [
      OpenInvitation {
        code: family.code,
        details: details(day: "2028-03-20"),
        organizer_name: "Ann",
        headcount: 1,
      },
    ]

    expect say_no(family, everyone[4]) fails e and e.kind is :not_found
    family.join(everyone[4], "Ed")
    expect statuses(family, family.ann) == ["Bo: waiting", "Cy: waiting", "Di: waiting"]
  })
}

test "only the others who are taking part can be invited" with scenarios {
  play(() => {
    (earlier, everyone) = five_drawn()
    ids = [earlier.id_of("Bo"), each(earlier.id_of("Ann"), earlier.id_of("Ed"), "nobody")]
    earlier.leave(everyone[4])
    end_gift_day(earlier)
    expect emails_after(() => {
      expect earlier.ann.send(rerunning(earlier, ids)) fails e and e.kind is :invalid
    }).is_empty()

    expect earlier.ann.send(Server.overview.mine()).size == 1 and codes(everyone[1]).is_empty()
  })
}

test "only the organizer sees the answers, and a draw ends the rest for good" with scenarios {
  play(() => {
    (earlier, everyone) = five_drawn()
    [ann, bo, cy, di, _] = everyone else never
    family = run_again(earlier)
    family.join(bo, "Bo")
    say_no(family, cy)
    expect everyone.map(who => codes(who).size) == [0, 0, 0, 1, 1]
    expect statuses(family, ann) == ["Cy: declined", "Di: waiting", "Ed: waiting"]
    expect statuses(family, bo).is_empty() and family.names() == ["Ann", "Bo"]

    draw_names(family)
    expect recipients(family, [ann, bo]) == ["Bo", "Ann"] and codes(di).is_empty()
    expect family.join(di, "Di") fails e and e.message.starts_with("Names have been drawn")

    family.undo_draw()
    expect everyone.all(who => codes(who).is_empty())
    expect say_no(family, di) fails e and e.message == "This invitation has ended."
    for (who, name) in [(di, "Di"), (cy, "Cy")] { family.join(who, name) }
    expect statuses(family, ann) == ["Ed: lapsed"]

    ann.send(Server.membership.hand_over(family.id, family.id_of("Bo")))
    expect statuses(family, ann).is_empty() and statuses(family, bo) == ["Ed: lapsed"]
  })
}

test "leaving doesn't bring an invitation back, and a refusal doesn't end one" with scenarios {
  play(() => {
    (earlier, everyone) = five_drawn()
    [ann, bo, cy, ..] = everyone else never
    family = run_again(earlier)
    family.join(bo, "Bo")
    ann.send(Server.exclusions.set(family.id, family.id_of("Bo"), true))
    expect draw_names(family) fails e and e.message.starts_with("No draw can")
    expect family.join(cy, "Di") fails e and e.kind is :invalid
    family.leave(bo)
    expect codes(bo).is_empty() and codes(cy) == [family.code]
  })
}

test "an invitation that ends while the relay is down isn't emailed" with scenarios {
  play(() => {
    (earlier, everyone) = five_drawn()
    wait(10s)
    set_peer("smtp", :down)
    var family = run_again(earlier)
    family.join(everyone[1], "Bo")
    say_no(family, everyone[2])
    is_replaced = each(false, true)
    if is_replaced { family.replace_link() }
    expect emails_after_outage().join(", ")
      == if is_replaced { "" } else { "Di: invited, Ed: invited" }
  })
}

test "answers that race a new link are saved or refused, and never show it" with scenarios {
  play(() => {
    earlier = Family()
    [bo, cy, di] = ["Bo", "Cy", "Di"].map(name => earlier.add(name)) else never
    (ann, family) = (earlier.ann, run_again(earlier))
    wait(10s)
    simulate(only: [], () => {
      replies = tasks.map_index(4, i => match i {
        0 => bo.post_call(Server.invitations.accept(family.code, "Bo"))
        1 => cy.post_call(Server.invitees.decline(family.code))
        2 => di.post_call(Server.invitees.mine())
        else => ann.post_call(Server.invitations.replace_code(family.id))
      })

      var expected = List<Text>()
      if replies[0].status() != 200 { expected.push("Bo: lapsed") }
      expected.push(if replies[1].status() == 200 { "Cy: declined" } else { "Cy: lapsed" })
      expect statuses(family, ann) == expected + ["Di: lapsed"]
      expect not replies[2].contains(ann.send(Server.invitations.code(family.id)))
    })
  })
}

test "an exchange that was saved earlier is run again, and a new link ends its invitations"
    with scenarios {
  play_with_latecomer(["Ann", "Bo", "Cy", "Di"], "Ed", (earlier, everyone) => {
    [_, bo, cy, ..] = everyone else never
    emailed = run_again(earlier)
    var family = copy emailed
    family.join(bo, "Bo")
    family.remove("Bo")
    family.replace_link()
    expect everyone.all(who => codes(who).is_empty())
    for who in everyone[1..] {
      expect who.send(Server.invitations.code(family.id)) fails e and e.kind is :not_found
    }

    expect emailed.join(cy, "Cy") fails e and e.kind is :not_found
    family.join(cy, "Cy")
    expect family.names() == ["Ann", "Cy"]
  })
}

// ## Through the page

test "people join or decline from their home screen" with scenarios, test_tabs {
  play(() => {
    (earlier, everyone) = five_drawn()
    [ann, bo, cy, ..] = everyone else never
    family = run_again(earlier)

    tab = bo.open_tab("/")
    expect tab.has_text(css(".invitations"), "March 20, 2028")
    expect tab.has_text(css(".invitations"), "1 person so far · Ann invites you")
    expect not tab.is_visible("Nothing coming up")
    tab.click("Join")
    expect tab.value("What does this group call you?") == "Bo"
    tab.click("Join the exchange")

    declining = cy.open_tab("/")
    declining.click("Decline")
    declining.click("Yes, decline")
    expect declining.count(css(".invitations")) == 0 and declining.is_visible("Nothing coming up")

    tab.reload()
    expect tab.texts(css(".name")) == ["Ann", "Bo (you)"] and not tab.is_visible("Invited")
    organizing = family.open(ann)
    expect organizing.texts(css(".invitees .name")) == ["Cy", "Di", "Ed"]
    expect organizing.texts(css(".invitees .badge")) == ["Declined", "No answer", "No answer"]
  })
}

test "the organizer is warned of those whom a draw or a new link would leave out"
    with scenarios, test_tabs {
  play(() => {
    (earlier, everyone) = five_drawn()
    var family = run_again(earlier)
    family.join(everyone[1], "Bo")
    say_no(family, everyone[2])
    tab = family.open(family.ann)
    expect question_after(tab, ["Draw names"])
      .contains("the draw. Di and Ed haven't answered, and would be shut out.")
    expect question_after(tab, ["Replace this link"]).contains("ends the invitation for Di and Ed,")

    family.replace_link()
    family.join(everyone[3], "Di")
    tab.reload()
    expect tab.texts(css(".invitees small")) == ["Invitation ended"]
    expect question_after(tab, ["Draw names"]).contains("the draw. Ed hasn't answered")
    expect not question_after(tab, ["Replace this link"]).contains("ends the invitation")
    for who in everyone[1..] { expect who.open_tab("/").count(css("a[href*=join]")) == 0 }
  })
}

test "the warning before a draw has each of its cautions, in order" with scenarios, test_tabs {
  play(() => {
    (earlier, everyone) = five_drawn()
    [ann, bo, cy, di, _] = everyone else never
    family = run_again(earlier)
    for (who, name) in [(bo, "Bo"), (cy, "Cy")] { family.join(who, name) }
    say_no(family, di)
    for who in [ann, bo] { who.send(Server.membership.set_ready(family.id, true)) }
    tab = family.open(ann)
    tab.click("Draw names")
    expect tab.is_visible(
      "Nobody can be added afterward without undoing the draw. Ed hasn't answered, and would be shut out. 1 person hasn't said that they're ready, and may still want to exclude someone. With fewer than four people, everyone can work out who has whom."
    )
  })
}

test "someone who sat the last one out isn't listed to be invited" with scenarios, test_tabs {
  play(() => {
    (first, everyone) = five_drawn()
    second = run_again(first)
    for (i, name) in [(1, "Bo"), (2, "Cy"), (4, "Ed")] { second.join(everyone[i], name) }
    draw_names(second)
    end_gift_day(second)
    tab = second.open(second.ann)
    tab.click("Run it again")
    expect tab.texts(css(".to-invite label")) == ["Bo", "Cy", "Ed"]
  })
}
