// The figures for whole nights come from a separate model, and ../figures.tests says how to work
// them out again. One test compares the page with the model, on most of the nights used here.
import test_tabs { css, open_tab, wait }
import ../figures { report_for }
import ../helpers { aims_on, backup_time_on, go_to, row_of, status_of, time_on, verdict_on }

with test_tabs

test "the report has the callers' waits beside each listener's heaviest hour" {
  tab = open_tab("/")
  expect aims_on(tab) == ["16 min", "78 strain"] and tab.count(css(".aims .met")) == 0
  expect tab.texts(css(".figures dd")) == ["46", "1.1 min", "16 min", "2"]
  expect List.filled_by(4, row => row_of(tab, row)) == [
    "Amara | 01:47–02:47 | 55 | 72 | 12 | 3 | 2 | 1 min",
    "Ben | 03:58–04:58 | 70 | 84 | 10 | 4 | 2 | 16 min",
    "Chen | 04:26–05:26 | 78 | 91 | 12 | 4 | 3 | 15 min",
    "Dara | 04:56–05:56 | 56 | 60 | 12 | 2 | 0 | 7 min",
  ]

  expect verdict_on(tab)
    == "This night is hard on everyone: 2 callers wait over 10 minutes, and Chen's heaviest hour "
      + "averages 78. The last call or talk ends 3 minutes after closing."
}

test "the drawings agree with the figures" {
  tab = open_tab("/")
  expect tab.count(css(".wait")) == 46
  expect tab.count(css(".wait.late")) == 2
  longest = css(".wait.late[data-tip='Rang at 04:01, and waited 16 min']")
  expect (tab.attribute(longest, "style") else "").contains("height: 80%")
  expect tab.texts(css(".lane .figure")) == ["16 min", "55", "70", "78", "56", ""]
  expect tab.attribute(css("[data-seat='2'] .stretch"), "x") == some("386")
}

test "one backup mends the waits, and a second with a kinder policy meets both aims" {
  tab = open_tab("/")
  tab.click("Wake Eli")
  expect aims_on(tab) == ["6 min", "71 strain"]
  expect tab.texts(css(".aims .met dt")) == ["Longest wait tonight"]
  expect row_of(tab, 4) == "Eli | 04:12–05:12 | 71 | 80 | 8 | 3 | 1 | 6 min"
  expect verdict_on(tab)
    .starts_with("Callers are answered in time, but listeners pay for it: Eli's")

  tab.click("Wake Farah")
  tab.click("Least strained")
  tab.type("A talk is owed from", "40")
  expect aims_on(tab) == ["2 min", "39 strain"] and tab.count(css(".aims .met")) == 2
  expect verdict_on(tab).starts_with("This is a shift that listeners can sustain")
}

test "too much rest is paid for by the callers" {
  tab = open_tab("/")
  tab.type("Quiet time after a hard call", "30")
  tab.type("A talk is owed from", "20")
  tab.type("A talk lasts", "30")
  tab.click("Least strained")
  expect tab.texts(css(".figures dd")) == ["46", "9.2 min", "50 min", "12"]
  expect verdict_on(tab)
    == "Listeners can sustain this shift, but callers pay for it: 12 callers wait over 10 minutes. "
      + "The last call or talk ends 58 minutes after closing."
}

test "a shift that ends after 07:30 isn't called one that listeners can sustain" {
  tab = open_tab("/?night=bad_news-80-0r30-0s20-0m30-0f1")
  expect aims_on(tab) == ["325 min", "43 strain"]
  expect tab.texts(css(".aims .met dt")) == ["Heaviest hour tonight"]
  expect verdict_on(tab)
    == "This night is hard on everyone: 35 callers wait over 10 minutes, and the team stays until 10:43."

  tab.visit("/?night=quiet-146-0r10-0s25-480m30-480t0-480t1-480t3")
  expect aims_on(tab) == ["7 min", "60 strain"] and tab.count(css(".aims .met")) == 2
  expect verdict_on(tab)
    == "Callers are answered in time, but listeners pay for it: the team stays until 07:31."
}

test "a shift that ends on the next evening says so" {
  tab = open_tab("/?night=bad_news-153-0r30-0s20-0m30-0f1")
  expect verdict_on(tab).ends_with("the team stays until 23:07 +1 day.")
  wait(200ms)
  expect tab.has_text(css(".worst"), "ends at 21:54.")
}

test "a shift that ends at exactly 07:30 can be sustained" {
  tab = open_tab("/?night=quiet-146-0r20-0s55-0a0-480m30-480t0-480t1-480t3")
  expect verdict_on(tab)
    == "This is a shift that listeners can sustain, and nobody waits over 10 minutes. "
      + "The last call or talk ends 90 minutes after closing."
}

test "a backup who's woken too late has no calls" {
  tab = open_tab("/")
  go_to(tab, 470)
  tab.click("Wake Farah")
  expect row_of(tab, 4).ends_with("0 | 0 | 0 | 0 | 0 | No calls")
}

test "a listener whose strain never rose has a dash, and no heaviest hour on their timeline" {
  tab = open_tab("/?night=busy-45-0b5")
  expect row_of(tab, 5).starts_with("Farah | — | 0 | 0 | 1 | 0 | 0")
  expect tab.count(css("[data-seat='5']")) == 1 and tab.count(css("[data-seat='5'] .stretch")) == 0
  expect row_of(tab, 4).starts_with("Eli | 04:12–05:12")
  expect tab.attribute(css("[data-seat='4'] .stretch"), "x") == some("372")
}

test "backup time adds up the backups, whoever woke them" {
  (code, time) = each(
    ("busy-45", "0 min"),
    ("busy-45-0w4", "8 h 3 min"),
    ("busy-45-0b5", "9 h 31 min"),
    ("busy-45-0b5-120b0", "7 h 28 min"),
  )
  expect open_tab("/?night={code}").texts(css(".backup-time")) == ["Backup time {time}"]
}

test "a heaviest hour leads to its minute" {
  tab = open_tab("/")
  tab.click("04:26–05:26, go to Chen's heaviest hour")
  expect time_on(tab) == "04:26"
}

test "a talk and an hour that run past 06:00 are shown, and count" {
  tab = open_tab("/?night=busy-69")
  expect aims_on(tab)[1] == "61 strain"
  expect not tab.texts(css(".aims .met dt")).has("Heaviest hour tonight")
  expect row_of(tab, 3) == "Dara | 05:12–06:12 | 61 | 77 | 9 | 4 | 1 | 0 min"
  go_to(tab, 485)
  expect status_of(tab, 3) == "In a recovery talk: 7 min to go"
  expect status_of(tab, 6) == "With Dara: Seeing a talk through"
}

// The figures in the next three tests are the owner's.
test "a heaviest hour runs on past the night's end, whenever the others go home" {
  (code, end) = each(("quiet-77", 480), ("quiet-77-479t2", 494))
  tab = open_tab("/?night={code}")
  expect tab.attribute("Time of night", "max") == some("{end}")
  expect row_of(tab, 1).starts_with("Ben | 05:23–06:23 | 63 | 67 |")
  expect row_of(tab, 0).starts_with("Amara | 02:19–03:19 | 28 |")
  expect verdict_on(tab).contains("listeners pay for it: Ben's heaviest hour averages 63.")

  // The timeline marks the part that's within the night.
  expect tab.count(css("[data-seat='1'] .stretch[x='443'][width='{end - 443}']")) == 1
  expect tab.count(css("[data-seat='0'] .stretch[x='259'][width='60']")) == 1
}

test "strain at home moves neither the night's end nor backup time" {
  tab = open_tab("/?night=busy-495-0r0-0s40-0b5")
  expect row_of(tab, 2).starts_with("Chen | 05:36–06:36 | 64 | 84 |")
  expect row_of(tab, 5).starts_with("Farah | 05:13–06:13 | 25 |")
  expect tab.attribute("Time of night", "max") == some("498")
  expect backup_time_on(tab) == "10 h 15 min"
}

test "strain at home changes no heaviest hour that came earlier" {
  (code, hours) = each(
    ("quiet-146", ["01:27–02:27 | 81", "00:32–01:32 | 76", "00:55–01:55 | 58", "02:53–03:53 | 59"]),
    (
      "bad_news-80",
      ["23:47–00:47 | 78", "01:21–02:21 | 80", "01:08–02:08 | 70", "00:57–01:57 | 76"],
    ),
  )

  tab = open_tab("/?night={code}")
  for row, hour in hours { expect row_of(tab, row).contains(hour) }
}

test "a heading sorts the rows one way and then the other, and that's no decision" {
  tab = open_tab("/?night=busy-45")
  for order in ["Amara, Dara, Ben, Chen", "Chen, Ben, Dara, Amara"] {
    tab.click(css(".listeners th button", text: "Strain"))
    expect tab.texts(css(".listeners tbody td:first-child")).join(", ") == order
    expect tab.address() == "/?night=busy-45" and tab.is_disabled("Undo")
  }
}

test "the page's report is the model's" {
  code = each(
    "busy-45",
    "busy-45-0w4",
    "busy-45-0w4-0w5-0a0-0s40",
    "busy-45-0r30-0s20-0m30-0a0",
    "busy-45-470w5",
    "busy-45-0b5",
    "busy-45-0b5-120b0",
    "bad_news-80-0b10-120h4",
    "busy-45-0w4-370h4",
    "busy-69",
    "quiet-77",
    "quiet-146",
    "bad_news-80",
    "bad_news-153-0r30-0s20-0m30-0f1",
  )

  tab = open_tab("/?night={code}")
  report = report_for(code)
  expect aims_on(tab) == report.aims and tab.texts(css(".figures dd")) == report.callers
  expect tab.texts(css(".listeners tbody td")).chunks(8).map(row => row.join(" | ")) == report.rows
  expect backup_time_on(tab) == report.backup_time
  tab.type("Time of night", tab.attribute("Time of night", "max") else "")
  expect time_on(tab) == report.ends_at
}
