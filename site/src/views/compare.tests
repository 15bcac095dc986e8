// The figures come from a separate model, and ../figures.tests says how to work them out again.
import test_tabs { BrowserTab, becomes_true, css, open_tab, wait }
import ../figures { trials_for }
import ../helpers { aims_on, decisions_on, go_to, is_inside, is_within_sides, verdict_on }

with test_tabs

fn column_of(tab: BrowserTab, column: Int) -> List<Text> {
  tab.texts(css(".trade-offs tbody td")).chunks(4).map(row => row[column])
}

test "the comparison says when no policy is enough, and runs again once a backup is woken" {
  tab = open_tab("/")
  expect tab.is_visible("Trying 64 policies…")
  wait(1s)
  expect tab.is_visible("None of these 64 meets both aims. Try waking a backup.")
  expect tab.count(css(".trial")) == 64
  expect column_of(tab, 1) == ["7 min", "15 min", "16 min", "23 min", "33 min", "42 min"]
  expect column_of(tab, 2) == ["85", "67", "58", "51", "43", "42"]

  tab.click("Wake Eli")
  wait(1s)
  expect tab.is_visible("Both aims are met by 9 of these 64.")
  expect column_of(tab, 2) == ["45", "41", "39", "38"]
}

test "trials that are cut short by another decision leave nothing behind" {
  tab = open_tab("/")
  wait(100ms)
  tab.click("Wake Eli")
  wait(1s)
  expect tab.count(css(".trial")) == 64 and tab.is_visible("Both aims are met by 9 of these 64.")
}

test "using a policy gives the night that was promised, and keeps the backup" {
  tab = open_tab("/")
  tab.click("Wake Eli")
  go_to(tab, 200)
  wait(1s)
  tab.type("A talk lasts", "30")
  choice = "Use Least strained, no quiet time, talks from 40, recovery talks first"
  tab.click(choice)
  expect aims_on(tab) == ["1 min", "45 strain"] and tab.is_disabled(choice)
  expect decisions_on(tab) == [
    "22:00 Quiet time of 0 min",
    "22:00 Talks from strain 40",
    "22:00 Who answers: least strained",
    "22:00 Wake Eli",
  ]
}

test "a dot is drawn at its wait and its strain" {
  tab = open_tab("/")
  wait(1s)

  // The longest wait of any trial is 89 minutes, so the axis runs to 90.
  expect tab.texts(css(".x-tick")) == ["0", "45", "90"]
  expect tab.attribute(css(".yours"), "style") == some("bottom: 78%; left: 17%;")
  expect tab.attribute(css(".goal"), "style") == some("height: 60%; width: 11%;")
  expect tab.attribute(css(".best[data-tip^='In turn, no quiet']"), "style")
    == some("bottom: 58%; left: 17%;")
}

test "a click on a dot uses its policy" {
  tab = open_tab("/")
  wait(1s)
  tab.click(css(".best[data-tip^='In turn, 30 min quiet']"))
  expect aims_on(tab) == ["33 min", "43 strain"]
}

test "a policy that isn't among the best can be taken up with the keyboard" {
  tab = open_tab("/")
  wait(1s)
  tab.press_in("All 64", "enter")
  tab.press_in("Use In turn, 10 min quiet, talks from 55, hard calls first", "enter")
  expect decisions_on(tab)
    == ["22:00 Quiet time of 10 min", "22:00 Talks from strain 55", "22:00 Morag favors hard calls"]
}

test "every dot has a row, whose button gives the night that the row promises" {
  set_time_limit(120s)
  tab = open_tab("/?night={each("quiet-146", "bad_news-7-0w4-90r30-100t1-200u2")}")
  wait(1s)
  tab.press_in("All 64", "enter")
  (labels, waits, strains) = (column_of(tab, 0), column_of(tab, 1), column_of(tab, 2))
  expect Set.of(labels).size == tab.count(css(".trial"))
  for row, policy in labels {
    expect tab.count(css(".trial[data-tip='{policy}']")) == 1
    tab.press_in("Use {policy}", "enter")
    expect aims_on(tab) == [waits[row], "{strains[row]} strain"]
  }
}

test "a policy isn't in use while a talk is booked at another length" {
  tab = open_tab("/?night=busy-45-0r0-0s55-0a0")
  tab.type("A talk lasts", "30")
  tab.click("Talk for Chen")
  tab.click("Talk for Dara")
  tab.type("A talk lasts", "15")
  wait(1s)
  choice = "Use Least strained, no quiet time, talks from 55, recovery talks first"
  expect aims_on(tab) != ["19 min", "63 strain"]
  expect tab.is_enabled(choice) and tab.is_enabled("Use this policy all night")
  tab.click(choice)
  expect aims_on(tab) == ["19 min", "63 strain"] and tab.is_disabled(choice)
}

test "the comparison counts the talks that have been booked, and says so" {
  tab = open_tab("/?night=busy-45-0t2-0t3")
  wait(1s)
  expect column_of(tab, 1)[0] == "18 min"
  expect tab.has_text(css(".comparison + small"), "Your backups, talks and requests stand")
}

test "the comparison is the model's" {
  set_time_limit(120s)
  code =
    each("busy-45", "busy-45-0w4", "bad_news-7-0w4-30w5-90r30-100t1-200u2", "busy-45-0b5-300b12")
  tab = open_tab("/?night={code}")
  wait(1s)
  plain = trials_for(code)
  expect column_of(tab, 1) == plain.best.map(it => "{it.0} min")
  expect column_of(tab, 2) == plain.best.map(it => "{it.1}")
  finding = if plain.meeting_aims == 0 { "None" } else { "met by {plain.meeting_aims}" }
  expect tab.has_text(css(".finding"), "{finding} of these 64")

  tab.click("All 64")
  expect column_of(tab, 1) == plain.all.map(it => "{it.0} min")
  expect column_of(tab, 2) == plain.all.map(it => "{it.1}")
}

test "the list says how long it is, and that it goes on until its end is in view" {
  tab = open_tab("/?night=bad_news-80")
  tab.resize(each(1440, 390), 900)
  expect tab.count(css(".extent b")) == 0
  wait(1s)
  (waits, strains) = (column_of(tab, 1), column_of(tab, 2))
  expect (waits.size, waits[0], strains[0], waits[8], strains[8])
    == (9, "47 min", "69", "194 min", "37")
  expect tab.is_visible("9 best trade-offs") and tab.is_visible("Scroll for more")

  tab.scroll_by(css(".trade-offs"), 0.0, 2000.0)
  expect becomes_true(2s, () => not tab.is_visible("Scroll for more"))
  tab.click("All 64")
  expect becomes_true(2s, () => tab.is_visible("64 policies") and tab.is_visible("Scroll for more"))
}

test "a list that fits doesn't say that it goes on, until the window narrows" {
  tab = open_tab("/?night=busy-45-0w4")
  tab.resize(1440, 900)
  wait(1s)
  expect tab.is_visible("4 best trade-offs") and not tab.is_visible("Scroll for more")
  tab.resize(320, 900)
  expect becomes_true(2s, () => tab.is_visible("Scroll for more"))
}

test "on a phone, the label \"You\" stays inside the chart, and every \"Use\" is whole" {
  set_time_limit(120s)

  // "You" is at the far right of the first chart, and at the top of the second.
  tab = open_tab(
    "/?night={each("bad_news-80-0r30-0s20-0m30-0f1-450b1", "bad_news-80-0r0-0s100-0a2")}"
  )
  wait(1s)
  for list in ["Best trade-offs", "All 64"] {
    tab.click(list)
    for width in [320, 360, 390, 600, 705, 768, 961, 1024, 1440] {
      tab.resize(width, 900)
      expect (width, is_inside(tab, ".yours span", ".chart")) == (width, true)
      expect (width, tab.overflows_horizontally(css(".trade-offs"))) == (width, false)
      expect (width, is_within_sides(tab, ".trade-offs .use", ".listing")) == (width, true)
    }
  }
}

test "a policy counts as meeting both aims, though its night ends too late to sustain" {
  set_time_limit(120s)
  tab = open_tab("/?night=busy-81-0r0-0s40-0f1-0b5-210h4")
  wait(1s)
  expect aims_on(tab) == ["10 min", "60 strain"] and tab.count(css(".aims .met")) == 2
  expect verdict_on(tab)
    == "Callers are answered in time, but listeners pay for it: the team stays until 07:56."
  expect tab.is_visible("Both aims are met by 12 of these 64.")
}

test "with both backups awake, the comparison doesn't suggest waking one" {
  set_time_limit(120s)
  tab = open_tab("/?night=bad_news-2-0w4-0w5")
  wait(1s)
  expect tab.texts(css(".finding")) == ["None of these 64 meets both aims."]
}
