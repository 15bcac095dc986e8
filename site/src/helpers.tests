// The page tests' figures were worked out by hand from the first calls of the busy Friday:
//
//     22:00 gentle, 16 min    22:00 severe, 35 min    22:10 severe, 43 min    22:17 heavy, 17 min
//     22:31 gentle, 7 min     22:34 heavy, 26 min     22:48 gentle, 12 min    22:50 severe, 42 min
import test_tabs { BrowserTab, css, wait }

pub fn time_on(tab: BrowserTab) -> Text { tab.texts(css(".clock")).join("") }

// At the steady speed, a minute takes a fifth of a second.
pub fn play_for(tab: BrowserTab, minutes: Int) {
  tab.click("Play")
  wait(200ms * minutes + 100ms)
  tab.click("Pause")
}

// The two lines that say what someone is doing. The supervisor's seat is 6.
pub fn status_of(tab: BrowserTab, seat: Int) -> Text {
  "{tab.texts(css(".doing strong"))[seat]}: {tab.texts(css(".doing small"))[seat]}"
}

pub fn go_to(tab: BrowserTab, minute: Int) { tab.type("Time of night", "{minute}") }

// The longest wait and the heaviest hour, from the top of the page.
pub fn aims_on(tab: BrowserTab) -> List<Text> { tab.texts(css(".aims b")) }

pub fn decisions_on(tab: BrowserTab) -> List<Text> {
  times = tab.texts(css(".decisions .link"))
  texts = tab.texts(css(".decisions li > span"))
  List.filled_by(times.size, index => "{times[index]} {texts[index]}")
}
