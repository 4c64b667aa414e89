// What a screen shows by today's date keeps up in a tab that's left open.
import test_tabs { BrowserTab, css, open_blank_tab, open_tab }
import time
import server/scenarios { move_clock, wait }
import ./helpers/actions { move_gift_day }
import ./helpers/family { Family }
import ./helpers/screens { sign_in_by_form }
import ./main { play }

// Someone's browser in that time zone, with a tab for each address.
fn open_tabs(name: Str, zone: Str, addresses: [Text]) -> List<BrowserTab> {
  first = open_blank_tab(browser: name)
  first.set_time_zone(zone)
  first.visit("/")
  sign_in_by_form(first, name, "a-password")
  first.close()
  addresses.map(address => open_tab(address, browser: name))
}

// No timer runs until the last minute, as on a device that has been asleep.
fn wait_until(moment: Str) {
  move_clock((time.parse(moment) else never) - Clock.now() - 1m)
  wait(1m)
}

test "the countdown keeps up with each of Bo's midnights" with scenarios, test_tabs {
  set_time_limit(2m)
  play(() => {
    family = Family()
    _ = family.add("Bo")
    move_gift_day(family, 3)
    [exchange, home] =
      open_tabs("Bo", "America/New_York", ["/exchanges/{family.id}", "/"]) else never
    for (day, before, after) in [
      (2, "In 3 days", "In 2 days"), (3, "In 2 days", "Tomorrow"), (4, "Tomorrow", "Today"),
      (5, "Today", ""),
    ] {
      wait_until("2027-03-0{day}T04:59:00Z")
      for tab in [exchange, home] { expect tab.texts(css(".countdown")).join("") == before }
      wait(2m)
      for tab in [exchange, home] { expect tab.texts(css(".countdown")).join("") == after }
    }

    expect home.texts(css(".past h3")) == ["Family swap"] and home.is_visible("Nothing coming up")
  })
}

test "the organizer is offered a rerun once the day is over everywhere" with scenarios, test_tabs {
  set_time_limit(2m)
  play(() => {
    family = Family()
    move_gift_day(family, 0)
    tab = family.open(family.ann)
    wait_until("2027-03-02T11:59:00Z")
    expect not tab.is_visible("Run it again")
    wait(2m)
    expect tab.is_visible("Run it again")
  })
}

// This compares whole screens, so it covers anything that's later shown by the date.
test "each screen that's left open shows what a reload would, once it's shown again"
    with scenarios, test_tabs {
  set_time_limit(2m)
  play(() => {
    family = Family()
    move_gift_day(family, 1)
    addresses: List<Text> = ["/", "/exchanges/{family.id}", "/join/{family.code}"]
    tabs = open_tabs("Ann", each("Etc/GMT+12", "Asia/Kolkata", "Pacific/Kiritimati"), addresses)
    for _ in 0..6 {
      for tab in tabs { tab.hide() }
      move_clock(10h)
      for i, tab in tabs {
        tab.show()
        fresh = open_tab(addresses[i], browser: "Ann")
        expect tab.screen() == fresh.screen()
        fresh.close()
      }
    }
  })
}
