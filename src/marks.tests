// The mark that a giver pressed last is the one that's saved, or they're told that it wasn't.
import test_server { NetworkMode }
import test_tabs { BrowserTab, css }
import server/scenarios { TestClient, wait }
import ./giving
import ./helpers/actions { draw_names, recipients }
import ./helpers/family { Family }
import ./helpers/known_draws { five_drawn }
import ./main { play }

fn open_envelope_tab(family: Family, giver: TestClient) -> BrowserTab {
  _ = recipients(family, [giver])
  giver.open_tab("/exchanges/{family.id}?tab=envelope")
}

fn shown_marks(tab: BrowserTab) -> List<Text> { tab.texts(css("[aria-pressed=true]")) }

test "on a slow connection, the last of three presses is saved" with scenarios, test_tabs {
  play(() => {
    (family, everyone) = five_drawn()
    tab = open_envelope_tab(family, everyone[1])
    presses: [Str; 3] =
      each(["Got it", "Still looking", "Got it"], ["Wrapped", "Got it", "Still looking"])
    for label in presses {
      tab.set_network(:late_request(2s), optional: true)
      tab.click(label)
      wait(600ms)
    }

    wait(10s)
    expect shown_marks(tab) == [presses[2]]
    tab.reload()
    expect shown_marks(tab) == [presses[2]]
  })
}

test "quick presses all count, and the last shows at once" with scenarios, test_tabs {
  play(() => {
    (family, everyone) = five_drawn()
    tab = open_envelope_tab(family, everyone[1])
    tab.set_network(:late_request(2s))
    for label in ["Got it", "Still looking", "Got it", "Wrapped", "Got it"] {
      tab.click(label)
      expect shown_marks(tab) == [label]
      wait(100ms)
    }

    wait(10s)
    tab.reload()
    expect shown_marks(tab) == ["Got it"]
  })
}

test "a press that a repair overtakes is said not to be saved" with scenarios, test_tabs {
  play(() => {
    (family, everyone) = five_drawn()
    tab = open_envelope_tab(family, everyone[1])
    tab.set_network(:late_request(2s))
    tab.click("Got it")
    family.leave(everyone[2])
    draw_names(family)
    wait(10s)
    expect tab.has_text(css("body"), "wasn't saved")

    tab.click("Open my envelope")
    expect tab.texts(css(".gift-tag h2")) == ["Di"] and shown_marks(tab) == ["Still looking"]
  })
}

test "a press in an outage is said not to be saved" with scenarios, test_tabs {
  play(() => {
    (family, everyone) = five_drawn()
    tab = open_envelope_tab(family, everyone[1])
    tab.set_network(:offline)
    for label in ["Wrapped", "Got it"] { tab.click(label) }
    wait(1m)
    tab.set_network(:ok)
    wait(1m)
    expect tab.has_text(css("body"), "Your mark wasn't saved")
    expect shown_marks(tab) == ["Still looking"]

    tab.click("Got it")
    wait(2s)
    expect not tab.has_text(css("body"), "wasn't saved") and shown_marks(tab) == ["Got it"]
  })
}

table Mark | label: Str {
  looking  | "Still looking"
  bought   | "Got it"
  wrapped  | "Wrapped"
}

type Trouble =
  | none_at_all
  | late_request
  | late_reply
  | lost_request
  | lost_reply
  | repeat
  | offline

table network(trouble: Trouble) -> NetworkMode {
  :none_at_all  => :ok
  :late_request => :late_request(5s)
  :late_reply   => :late_reply(5s)
  :lost_request => :lost_request(1)
  :lost_reply   => :lost_reply(1)
  :repeat       => :repeat(5s)
  :offline      => :offline
}

table Pause | length: Duration {
  instant   | 100ms
  short     | 600ms
  long      | 3s
  very_long | 40s
}

data Press { trouble: Trouble, mark: Mark, pause: Pause }

test "whatever the network does, the last press is saved or said not to be" (presses: [Press; 4])
    with scenarios, test_tabs {
  set_time_limit(2m)
  play(() => {
    (family, everyone) = five_drawn()
    tab = open_envelope_tab(family, everyone[1])
    for press in presses {
      tab.set_network(network(press.trouble), optional: true)
      tab.click(press.mark.label)
      wait(press.pause.length)
    }

    tab.set_network(:ok)
    wait(1m)
    :opened(saved) = everyone[1].send(Server.giving.envelope(family.id)) else never
    expect shown_marks(tab) == [Mark.from_name(saved.progress.name)?.label else never]
    if saved.progress.name != presses[3].mark.name {
      expect presses.any(it => it.trouble is :offline) and tab.has_text(css("body"), "wasn't saved")
    }
  })
}
