// How the draw of an exchange that's run again avoids last time's names.
import test_tabs
import server/scenarios { TestClient }
import ./helpers/actions { draw_and_undo, draw_names, draw_reply, exclude, recipients, run_again }
import ./helpers/chance { outcomes }
import ./helpers/family { Family }
import ./helpers/known_draws { all_join, five_drawn, names, one_ring, rig_draw }
import ./helpers/screens { question_after }
import ./main { play }

fn repeaters(drawn: [Text]) -> List<Text> {
  List.filled_by(drawn.size, i => i).filter(i => drawn[i] == one_ring[i]).map(i => copy names[i])
}

test "nobody has a repeat unless they must, and the reply doesn't say" with scenarios {
  set_time_limit(2m)
  play(() => {
    (earlier, everyone) = five_drawn()
    family = run_again(earlier)
    earlier.undo_draw()  // It's too late for that to matter.
    all_join(family, everyone)
    var seen = Set<List<Text>>(), replies = Set<Text>()
    for _ in 0..50 {
      _ = replies.add(draw_reply(family))
      drawn = recipients(family, everyone)
      expect repeaters(drawn).is_empty()
      _ = seen.add(drawn)
      family.undo_draw()
    }

    expect seen.size > 1
    exclude(family, everyone[1], ["Ann", "Di", "Ed"])
    for _ in 0..20 {
      _ = replies.add(draw_reply(family))
      expect repeaters(recipients(family, everyone)) == ["Bo"]
      family.undo_draw()
    }

    expect replies.size == 1
  })
}

test "a repair takes a repeat before it changes another pair" with scenarios {
  play(() => {
    (earlier, everyone) = five_drawn()
    [ann, bo, cy, di, ed] = everyone else never
    family = run_again(earlier)
    all_join(family, everyone)
    rig_draw(family, everyone, ["Cy", "Ed", "Bo", "Ann", "Di"])
    family.leave(cy)
    draw_names(family)
    expect recipients(family, [ann, bo, di, ed]) == ["Bo", "Ed", "Ann", "Di"]
  })
}

test "of the smallest repairs, the one with the fewest repeats is made" with scenarios {
  set_time_limit(2m)
  play(() => {
    (earlier, everyone) = five_drawn()
    family = run_again(earlier)
    for _ in 0..12 {
      all_join(family, everyone)
      rig_draw(family, everyone, ["Cy", "Ed", "Ann", "Bo", "Di"])
      family.leave(family.ann)
      draw_names(family)
      expect recipients(family, everyone[1..]) == ["Ed", "Bo", "Cy", "Di"]
      family.undo_draw()
    }
  })
}

// Everyone whom Ann draws, in 20 fresh draws.
fn anns_recipients(family: Family) -> List<Text> { outcomes(20, () => draw_and_undo(family)) }

test "only the earlier exchange's draw counts, as it last stood" with scenarios {
  set_time_limit(2m)
  play(() => {
    (first, everyone) = five_drawn()
    three = everyone[..3]
    for who in everyone[3..] { first.leave(who) }

    // Ann had Bo and Bo had Cy, though that draw is waiting for a repair.
    second = run_again(first)
    all_join(second, three)
    expect anns_recipients(second) == ["Cy"]

    // The second's draw was undone, and the year before doesn't count.
    third = run_again(second)
    all_join(third, three)
    expect anns_recipients(third) == ["Bo", "Cy"]

    draw_names(second)
    another_third = run_again(second)
    all_join(another_third, three)
    expect anns_recipients(another_third) == ["Bo"]
  })
}

test "if there's an earlier draw, everyone reads that it's avoided, and four are warned"
    with scenarios, test_tabs {
  play(() => {
    (earlier, everyone) = five_drawn()
    was_drawn = each(true, false)
    if not was_drawn { earlier.undo_draw() }
    family = run_again(earlier)
    for (count, warning) in [(3, "everyone can work out"), (4, "may work out the rest"), (5, "")] {
      all_join(family, everyone[..count])
      question = question_after(family.open(family.ann), ["Draw names"])
      is_warned = count == 3 or (count == 4 and was_drawn)
      expect question.contains("work out") == is_warned
      expect question.contains(warning) or not is_warned
    }

    notice = "The draw avoids last time's names where it can."
    for who in everyone[..2] {
      expect family.open(who).is_visible(notice) == was_drawn
      expect not earlier.open(who).is_visible(notice)
    }
  })
}
