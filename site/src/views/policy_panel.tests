import test_tabs { BrowserTab, css, open_tab, wait }
import ../helpers { go_to, status_of, time_on }

with test_tabs

fn settings_on(tab: BrowserTab) -> List<Text> {
  tab.texts(css("fieldset .setting b")) + tab.texts(css(".setting [aria-pressed=true]"))
}

test "each slider changes its own setting, and the night follows" {
  tab = open_tab("/")
  tab.type("Quiet time after a hard call", "30")
  tab.type("A talk is owed from", "36")
  tab.type("A talk lasts", "9")
  expect settings_on(tab) == ["30 min", "36 strain", "9 min", "In turn", "Recovery talks"]

  // Ben's first call ends at 22:35, with 36 points.
  go_to(tab, 35)
  expect status_of(tab, 1) == "In a recovery talk: 9 min to go"
  go_to(tab, 44)
  expect status_of(tab, 1) == "Quiet time: 21 min to go"
}

test "the choices decide who answers, and where the supervisor goes" {
  tab = open_tab("/")
  go_to(tab, 16)
  expect tab.texts(css(".person:has(.next) h3")) == ["Dara"]
  tab.click("First desk")
  expect tab.texts(css(".person:has(.next) h3")) == ["Amara"]

  go_to(tab, 0)
  tab.click("Talk for Dara")
  expect status_of(tab, 6) == "With Dara: Starting a talk that's owed"
  tab.click("Hard calls")
  expect status_of(tab, 6) == "With Ben: Sitting in, to halve the strain"
}

test "a change stops the clock and holds from that minute, until it's used all night" {
  tab = open_tab("/")
  tab.click("Play")
  wait(2100ms)
  expect tab.is_disabled("Use this policy all night")
  tab.type("A talk lasts", "25")
  wait(1s)
  expect time_on(tab) == "22:10" and tab.is_visible("Changes hold from 22:10 on.")
  go_to(tab, 9)
  expect tab.value("A talk lasts") == "15"

  go_to(tab, 300)
  tab.click("Use this policy all night")
  go_to(tab, 0)
  expect tab.value("A talk lasts") == "25"
}

test "the policy can't be changed once the night is over" {
  tab = open_tab("/")
  expect not tab.is_disabled("A talk lasts")
  go_to(tab, 483)
  expect tab.is_disabled("A talk lasts") and tab.is_disabled("First desk")
}
