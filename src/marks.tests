// The mark that a giver pressed last is the one that's saved, or they're told that it wasn't.
import test_tabs { BrowserTab, css }
import server/scenarios { TestClient, wait }
import ./draws { draw_names, recipients }
import ./family { Family }
import ./main { play }
import ./reruns { last_time }

fn open_envelope_tab(family: Family, giver: TestClient) -> BrowserTab {
  _ = recipients(family, [giver])
  giver.open_tab("/exchanges/{family.id}?tab=envelope")
}

fn shown_marks(tab: BrowserTab) -> List<Text> { tab.texts(css("[aria-pressed=true]")) }

test "on a slow connection, the last of three presses is saved" with scenarios, test_tabs {
  play(() => {
    (family, everyone) = last_time()
    tab = open_envelope_tab(family, everyone[1])
    presses: [Str; 3] =
      each(["Got it", "Still looking", "Got it"], ["Wrapped", "Got it", "Still looking"])
    for label in presses {
      tab.set_network(:late_request(2s), optional: true)
      tab.click(label)
      wait(600ms)
    }

    wait(10s)
    expect shown_marks(tab) == [presses[2]]
    tab.reload()
    expect shown_marks(tab) == [presses[2]]
  })
}

test "a press that a repair overtakes is said not to be saved" with scenarios, test_tabs {
  play(() => {
    (family, everyone) = last_time()
    tab = open_envelope_tab(family, everyone[1])
    tab.set_network(:late_request(2s))
    tab.click("Got it")
    family.leave(everyone[2])
    draw_names(family)
    wait(10s)
    expect tab.has_text(css("body"), "wasn't saved")

    tab.click("Open my envelope")
    expect tab.texts(css(".gift-tag h2")) == ["Di"] and shown_marks(tab) == ["Still looking"]
  })
}
