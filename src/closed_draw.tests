// Once names are drawn, only those who are in the draw may join.
import server/scenarios { TestClient, checkpoint, wait }
import ./account { signed_up }
import ./draws { draw_names, recipients }
import ./earlier_release { play_with_latecomer }
import ./family { Family }
import ./main { play }
import ./repairs { rig_draw }
import ./overview
import ./membership

const five: List<Text> = ["Bo", "Cy", "Di", "Ed", "Flo"]
const too_late = "Names have been drawn, so Ann would have to undo the draw to add you."

// Ann only organizes. Each of the five gives to the next, and Flo to Bo.
fn draw_five(family: Family) -> List<TestClient> {
  family.leave(family.ann)
  givers = five.map(name => family.add(name))
  rig_draw(family, givers, ["Cy", "Di", "Ed", "Flo", "Bo"])
  givers
}

test "the organizer can't take the place of someone she has removed" with scenarios {
  play(() => {
    var family = Family()
    givers = draw_five(family)
    family.remove("Bo")
    expect family.join(family.ann, "Ann") fails e and e.message == too_late
    family.replace_link()
    expect family.join(family.ann, "Ann") fails e and e.message == too_late

    draw_names(family)
    expect family.names() == ["Cy", "Di", "Ed", "Flo"]
    expect recipients(family, givers[1..]) == ["Di", "Ed", "Flo", "Cy"]
  })
}

test "a latecomer is refused, nothing changes, and nobody is emailed" with scenarios {
  play(() => {
    family = Family()
    (_, gus) = (draw_five(family), signed_up("Gus"))
    wait(10s)
    since = checkpoint()

    // A name that's taken mustn't bring the advice to try another.
    expect family.join(gus, each("Gus", "Bo")) fails e and e.message == too_late
    wait(10s)
    expect since.outgoing_calls("MAIL").is_empty()
    expect family.overview().stage is :drawn and family.names() == five
    expect gus.send(Server.overview.mine()).is_empty()
  })
}

test "a latecomer in saved data stays, and the repair changes one pair for him" with scenarios {
  play_with_latecomer(five, "Gus", (family, everyone) => {
    expect family.names() == five + ["Gus"]
    old_names = recipients(family, everyone)
    expect old_names == ["Cy", "Di", "Ed", "Flo", "Bo", ""]

    // Neither of these counts as joining.
    everyone[5].send(Server.membership.set_ready(family.id, true))
    family.join(everyone[5], "Gus")

    draw_names(family)
    new_names = recipients(family, everyone)
    expect new_names.sorted() == five + ["Gus"]
    expect [0, 1, 2, 3, 4].count(i => new_names[i] != old_names[i]) == 1
  })
}
