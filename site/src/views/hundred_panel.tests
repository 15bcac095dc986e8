import test_tabs { BrowserTab, css, open_tab, role, wait }
import ../figures { hundred_for }
import ../helpers { aims_on, go_to, hold_slider, hundred_on, rule_label, time_on }

with test_tabs

const under_rule: List<Text> = ["22 of 100 nights are good", "13", "77", "0", "99", "10 h 15 min"]
const running: List<Text> = ["Running 100 nights…", "…", "…", "…", "…", "…"]

fn mark(seed: Int) -> Text { css("#seed-{seed}") }

fn open_when_run(code: Str) -> BrowserTab {
  tab = open_tab("/?night={code}")
  wait(200ms)
  tab
}

test "the panel counts the good nights, and marks them by more than color" {
  tab = open_when_run(each("busy-45-0b5", "busy-45-0b5-100t0"))
  expect hundred_on(tab) == under_rule
  expect tab.texts(css(".worst p > *"))[0] == "The worst night is seed 88"
  expect tab.texts(css(".mark.good b")) == List.filled(22, "✓")
  expect tab.texts(css(".mark.bad b")) == List.filled(78, "✕")
}

test "the nights keep a sending home, and one who turned back still counts as woken" {
  (code, good, waking, time) = each(
    ("busy-45", 6, "0", "0 min"),
    ("busy-45-0w4-10h4", 6, "100", "10 min"),
    ("busy-45-0w4-0b5-10h4", 19, "100", "6 h 49 min"),
  )

  shown = hundred_on(open_when_run(code))
  expect shown[0] == "{good} of 100 nights are good" and shown[4..] == [waking, time]
}

test "opening the worst night leaves the figures as they are, and is one step to undo" {
  tab = open_when_run("busy-45-0b5-100t0")
  go_to(tab, 200)
  always(
    () => hundred_on(tab) == under_rule,
    () => {
      tab.click("Open the worst night")
      expect tab.address() == "/?night=busy-88-0b5" and time_on(tab) == "22:00"
      expect aims_on(tab) == ["20 min", "78 strain"]
      tab.click("Undo")
    },
  )

  expect tab.address() == "/?night=busy-45-0b5-100t0" and tab.is_disabled("Undo")
}

test "a mark opens its night, and is the current one until a talk is booked" {
  tab = open_when_run("busy-45-0b5")
  expect tab.texts(css(".mark[aria-current=true] span")) == ["45"]
  tab.click(mark(7))
  expect tab.address() == "/?night=busy-7-0b5"
  expect tab.texts(css(".mark[aria-current=true] span")) == ["7"]
  tab.click("Talk for Chen")
  expect tab.count(css(".mark[aria-current=true]")) == 0
}

test "the marks are one stop for Tab, and the keys reach and open any of them" {
  tab = open_when_run("busy-45-0b5")
  tab.focus(mark(1))
  for (key, seed) in [
    ("up", 1), ("left", 1), ("down", 11), ("right", 12), ("end", 100), ("down", 100), ("up", 90),
    ("left", 89),
  ] {
    tab.press(key)
    expect tab.is_focused(mark(seed))
  }

  tab.press("enter")
  expect tab.address() == "/?night=busy-89-0b5" and tab.is_focused(mark(89))
  tab.press("tab")
  expect tab.is_focused("Open the worst night")
}

test "nothing is left of one plan's nights while another's are run" {
  tab = open_when_run("busy-45-0b5")
  match each(0..6) {
    0 => tab.type(rule_label, "6")
    1 => tab.type("A talk lasts", "20")
    2 => tab.click("Wake Farah")
    3 => tab.type("Night", "After bad news")
    4 => tab.click("Start over")
    else => hold_slider(tab, rule_label, [9])
  }

  expect hundred_on(tab) == running and tab.count(css(".mark.good, .mark.bad")) == 0
  expect tab.is_disabled("Open the worst night") and not tab.has_text(css(".worst"), "88")
  wait(200ms)
  expect hundred_on(tab) != running and hundred_on(tab) != under_rule
}

test "a run that's overtaken by another decision is never shown" {
  tab = open_tab("/?night=busy-45-0b9")
  wait(1ms * each(50, 100, 105, 110))
  tab.type(rule_label, "5")
  always(() => hundred_on(tab) == running or hundred_on(tab) == under_rule, () => wait(200ms))
  expect hundred_on(tab) == under_rule
}

test "the hundred nights are the model's" {
  set_time_limit(120s)
  code = each(
    "quiet-146-0r0-0s25-0a0-0m30-0b1",
    "bad_news-7-0s40-30b3-60w5-90r20-100t1-200u2-300b0",
    "bad_news-7-0b5-0w4-150h4-240h5",
  )
  tab = open_when_run(code)
  plain = hundred_for(code)
  expect hundred_on(tab) == ["{plain.good} of 100 nights are good"] + plain.tally
  expect List.filled_by(100, index => tab.name_of(mark(index + 1))) == plain.marks
  expect tab.texts(css(".mark.good span")).map(seed => seed.to_int() else 0)
    == List
      .filled_by(100, index => index + 1)
      .filter(seed => plain.marks[seed - 1].contains("good"))
  expect tab.texts(css(".worst b")) == ["The worst night is seed {plain.worst}"]
  expect plain.marks[plain.worst - 1].ends_with(tab.texts(css(".worst span"))[0])
}

test "a mark's tooltip isn't left over from another plan" {
  tab = open_when_run("busy-45")
  tab.type(rule_label, "5")
  tab.focus(mark(87))

  // Scrolling hides a tooltip, so the page has to settle first.
  wait(1s)
  tab.press("right")
  wait(1s)
  expect tab.texts(role(:tooltip))
    == ["Seed 88 is bad. Longest wait 20 min, heaviest hour 78, ends at 06:16."]
  tab.press("ctrl+z")
  expect not tab.has_text(css("body"), "Longest wait 20 min")
}

test "the marks stay where they are while one night after another is opened" {
  set_time_limit(120s)
  tab = open_tab("/?night=busy-45-0b5")
  tab.resize(each(1440, 390), 1000)
  wait(1s)
  tab.click(mark(45))
  top = tab.bounding_box(mark(1)).y
  for seed in [1, 2] {
    if seed == 1 { tab.click(mark(seed)) } else { tab.press_in(mark(seed), "enter") }
    for time in [50ms, 500ms] {
      wait(time)
      expect (tab.bounding_box(mark(1)).y - top).abs() < 2.0
    }
  }
}

test "one good night is told in the singular" {
  expect hundred_on(open_when_run("bad_news-80-0r0"))[0] == "1 of 100 nights is good"
}
