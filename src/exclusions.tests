import test_tabs { css, role }
import server/scenarios { TestClient }
import ./helpers/actions { exclude, excluded_names }
import ./helpers/family { Family }
import ./main { play }

test "exclusions are your own, and last if either of you leaves and comes back" with scenarios {
  play(() => {
    family = Family()
    (bo, cy) = (family.add("Bo"), family.add("Cy"))
    exclude(family, bo, ["Cy", "Cy"])
    family.leave(cy)
    exclude(family, bo, ["Ann"])
    family.leave(bo)
    family.join(bo, "Bo")
    family.join(cy, "Cy")
    expect excluded_names(family, bo) == ["Cy", "Ann"]
    expect excluded_names(family, cy).is_empty() and excluded_names(family, family.ann).is_empty()
  })
}

test "only someone else in the exchange can be excluded" with scenarios {
  play(() => {
    family = Family()
    for id in [family.id_of("Ann"), "nobody"] {
      expect family.ann.send(Server.exclusions.set(family.id, id, true)) fails e
        and e.message == "Choose one of the other people in this exchange."
    }
  })
}

test "a member picks people to exclude, and is warned if nobody is left" with scenarios, test_tabs {
  play(() => {
    family = Family()
    (bo, _, di) = (family.add("Bo"), family.add("Cy"), family.add("Di"))
    exclude(family, bo, ["Di"])
    family.leave(di)
    tab = family.open(bo)
    tab.click("Exclusions")
    expect tab.texts(css(".drawable .name")) == ["Ann", "Cy"]

    for name in ["Cy", "Ann"] {
      tab.type("People I shouldn't draw", name)
      tab.click(role(:option, name))
    }

    expect tab.has_text(css(".alert"), "You've excluded everyone")
    tab.click(css(".chip-remove[aria-label*=Ann]"))
    expect tab.texts(css(".drawable .name")) == ["Ann"]
    expect excluded_names(family, bo) == ["Di", "Cy"]
  })
}
