import test_tabs { css }
import server/scenarios { becomes_true, wait }
import ./helpers/actions { draw_names, exclude, wish_for }
import ./helpers/family { Family }
import ./main { play }

test "an empty envelope can't be opened, and progress is only for your recipient" with scenarios {
  play(() => {
    family = Family()
    (bo, opening) = (family.add("Bo"), Server.giving.open_envelope(family.id))
    expect bo.send(opening) fails e and e.message == "There's no name in your envelope right now."
    draw_names(family)
    expect bo.send(Server.giving.set_progress(family.id, family.id_of("Bo"), :bought)) fails e
      and e.message == "That person isn't your recipient now."

    // Opening it again on another device keeps the progress.
    bo.send(Server.giving.set_progress(family.id, family.id_of("Ann"), :bought))
    bo.send(opening)
    expect bo.send(Server.giving.envelope(family.id)) is :opened(recipient)
      and recipient.progress == :bought
  })
}

// ## Through the page

test "the organizer draws, and a member opens their envelope" with scenarios, test_tabs {
  play(() => {
    family = Family()
    expect family.open(family.ann).is_disabled("Draw names")
    (bo, cy) = (family.add("Bo"), family.add("Cy"))
    exclude(family, bo, ["Ann"])
    wish_for(family, family.ann, "Teapot")
    wish_for(family, cy, "Kite")
    (organizer, tab) = (family.open(family.ann), family.open(bo))
    tab.click("I'm ready for the draw")
    expect not tab.is_visible("Draw names")
    wait(2s)

    expect organizer.is_visible("1 of 3 ready")
    organizer.click("Draw names")
    expect organizer.has_text(css("dialog"), "2 people haven't said that they're ready")
    expect organizer.has_text(css("dialog"), "work out")
    organizer.click("Draw now")
    expect becomes_true(5s, () => tab.is_visible("There's news in your envelope"))
    expect bo.open_tab("/").texts(css(".parcel .badge")) == ["Your envelope is waiting"]

    wait(2s)
    tab.click("Go to my envelope")
    tab.click("Open my envelope")
    expect tab.texts(css(".gift-tag h2")) == ["Cy"]
    wish_for(family, cy, "Skates", is_favorite: true)
    expect becomes_true(5s, () => tab.texts(css(".wish strong")) == ["Skates", "Kite"])

    tab.click("Wrapped")
    tab.reload()
    expect tab.texts(css("[aria-pressed=true]")) == ["Wrapped"]
  })
}
