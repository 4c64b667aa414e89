import test_tabs { css }
import server/scenarios { TestClient, wait }
import ./helpers/actions { wish_for }
import ./helpers/family { Family }
import ./helpers/known_draws { ring }
import ./main { play }

test "a link has to be to a web page" {
  expect rows.Link.of(each("", "https://shop.example/socks?size=9")) is not none
  expect rows.Link.of(each("javascript:alert(1)", "/account", "socks")) is none
}

test "a wish isn't changed from a screen that's behind, or by another member" with scenarios {
  play(() => {
    family = Family()
    bo = family.add("Bo")
    wish_for(family, bo, "Kite")
    kite = copy bo.send(Server.wishes.mine(family.id))[0]
    editing = Server.wishes.update(family.id, kite.number, Edit.of(kite.details, WishDetails {
      title: "Bike",
    }))

    expect family.ann.send(editing) fails e and e.kind is :not_found
    expect family.ann.send(Server.wishes.mine(family.id)).is_empty()

    _ = bo.send(editing)
    expect bo.send(Server.wishes.remove(family.id, Seen.of(kite))) fails e
      and e.code == "changed_elsewhere"
  })
}

test "a list has room for 30 wishes" with scenarios {
  play(() => {
    family = Family()
    for _ in 0..30 { wish_for(family, family.ann, "Socks") }
    expect wish_for(family, family.ann, "Socks") fails e and e.message.contains("room for 30")
  })
}

// ## Through the page

test "a member adds, edits and removes wishes" with scenarios, test_tabs {
  play(() => {
    family = Family()
    wish_for(family, family.ann, "Kite")
    tab = family.open(family.ann)
    tab.click("Wishes")
    tab.type("What would you like?", "Socks")
    tab.type("Link (optional)", "socks")
    tab.click("Add to my list")
    expect tab.has_text(css("form"), "Paste a web address")
    tab.type("Link (optional)", "https://shop.example/socks")
    tab.click("Add to my list")
    expect tab.texts(css(".wish strong")) == ["Kite", "Socks"]
    expect tab.attribute("shop.example", "href") == "https://shop.example/socks"

    tab.click("Edit Socks")
    tab.click(css("dialog [type=checkbox]"))
    tab.click("Save")
    expect tab.texts(css(".wish strong")) == ["Socks", "Kite"]
    tab.click("Remove Kite")
    expect tab.texts(css(".wish strong")) == ["Socks"]
  })
}

test "a wish is added once, whatever the network does" with scenarios, test_tabs {
  play(() => {
    family = Family()
    tab = family.open(family.ann)
    tab.click("Wishes")
    tab.type("What would you like?", "Kite")
    tab.set_network(each(:lost_request(1), :lost_reply(1), :repeat(5s)))
    tab.click("Add to my list")
    wait(45s)
    expect tab.texts(css(".wish strong")) == ["Kite"]
  })
}

test "a link that can't be followed is still shown" with scenarios, test_tabs {
  play(() => {
    family = Family()
    link = "https://shop.example or the market"
    family.ann.send(Server.wishes.add(family.id, WishDetails { title: "Kite", link }))
    expect family.ann.open_tab("/exchanges/{family.id}?tab=wishes").is_visible(link)
  })
}

const link_parts: List<Text> = ["shop", ".example", "/", " or", ":", "80", "@", "\\", "?", "ü", "["]

test "a giver is shown every part of any wish that's accepted" (picks: [u8; 4])
    with scenarios, test_tabs {
  link = "https://" + picks.map(it => copy link_parts[Int(it) % link_parts.size]).join("")
  play(() => {
    family = Family()
    [ann, bo] = ring(family, ["Bo"]) else never
    bo.send(Server.wishes.add(family.id, WishDetails { title: "Kite", hint: "Red", link }))
    tab = ann.open_tab("/exchanges/{family.id}?tab=envelope")
    tab.click("Open my envelope")
    expect tab.is_visible("Kite") and tab.is_visible("Red")
    expect tab.is_visible(link)
      or (tab.count(css(".wish a")) == 1
        and tab.attribute(css(".wish a"), "href") == link.replace(" ", "%20"))
  })
}
