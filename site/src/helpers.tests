// The page tests' figures were worked out by hand from the first calls of the busy Friday:
//
//     22:00 gentle, 16 min    22:00 severe, 35 min    22:10 severe, 43 min    22:17 heavy, 17 min
//     22:31 gentle, 7 min     22:34 heavy, 26 min     22:48 gentle, 12 min    22:50 severe, 42 min
import test_tabs { BrowserTab, css, wait }

pub const rule_label = "Wake a backup when nobody is ready for"

pub fn time_on(tab: BrowserTab) -> Text { tab.texts(css(".clock")).join("") }

pub fn address_and_time_on(tab: BrowserTab) -> List<Text> { [tab.address(), time_on(tab)] }

// At the steady speed, a minute takes a fifth of a second.
pub fn play_for(tab: BrowserTab, minutes: Int) {
  tab.click("Play")
  wait(200ms * minutes + 100ms)
  tab.click("Pause")
}

// The two lines that say what someone is doing. The supervisor's seat is 6.
pub fn status_of(tab: BrowserTab, seat: Int) -> Text {
  "{tab.texts(css(".doing strong"))[seat]}: {tab.texts(css(".doing small"))[seat]}"
}

pub fn go_to(tab: BrowserTab, minute: Int) { tab.type("Time of night", "{minute}") }

// Takes hold of a slider, and moves it to each value in turn without letting go. It needs Chromium.
pub fn hold_slider(tab: BrowserTab, label: Str, values: [Int]) {
  point_at_value(tab, label, number_in(tab.value(label)))
  tab.pointer_down()
  for value in values {
    point_at_value(tab, label, value)
    expect tab.value(label) == "{value}"
  }
}

pub fn drag_slider(tab: BrowserTab, label: Str, values: [Int]) {
  hold_slider(tab, label, values)
  tab.pointer_up()
}

const thumb_width = 16.0

pub fn point_at_value(tab: BrowserTab, label: Str, value: Int) {
  (least, most) = (number_in(tab.attribute(label, "min")), number_in(tab.attribute(label, "max")))
  box = tab.bounding_box(label)
  along = (box.width - thumb_width) * F64(value - least) / F64(most - least)
  tab.point_at(label, thumb_width / 2.0 + along, box.height / 2.0)
}

pub fn number_in(text: Text?) -> Int { text?.to_int() else panic("that isn't a slider") }

// The pairs among those elements that cover each other, by their places. It needs Chromium.
pub fn overlaps_among(tab: BrowserTab, selector: Str) -> List<(Int, Int)> {
  boxes = tab.bounding_boxes(css(selector))
  var pairs = List<(Int, Int)>()
  for later, box in boxes {
    for earlier in 0..later {
      if box.overlaps(boxes[earlier]) { pairs.push((earlier, later)) }
    }
  }

  pairs
}

// The longest wait and the heaviest hour, from the top of the page.
pub fn aims_on(tab: BrowserTab) -> List<Text> { tab.texts(css(".aims b")) }

pub fn decisions_on(tab: BrowserTab) -> List<Text> {
  times = tab.texts(css(".decisions .link"))
  texts = tab.texts(css(".decisions li > span"))
  List.filled_by(times.size, index => "{times[index]} {texts[index]}")
}

pub fn verdict_on(tab: BrowserTab) -> Text { tab.texts(css(".verdict")).join("") }

pub fn backup_time_on(tab: BrowserTab) -> Text { tab.texts(css(".backup-time b")).join("") }

// A listener's line in the morning report.
pub fn row_of(tab: BrowserTab, row: Int) -> Text {
  tab.texts(css(".listeners tbody td"))[row * 8..row * 8 + 8].join(" | ")
}

// What the whole night's log says of going home and of the rule, earliest first.
pub fn comings_and_goings(tab: BrowserTab) -> List<Text> {
  go_to(tab, 480)
  tab.click("Log so far")
  tab.texts(css(".log li"))
    .filter(line => line.contains("home") or line.contains("rule"))
    .reversed()
}

// The lead of "A hundred nights", and then its figures.
pub fn hundred_on(tab: BrowserTab) -> List<Text> { tab.texts(css(".lead, .tally dd")) }

// Whether there are such elements, and none reaches past either side of `outer`. It needs Chromium.
pub fn is_within_sides(tab: BrowserTab, inner: Str, outer: Str) -> Bool {
  (boxes, frame) = (tab.bounding_boxes(css(inner)), tab.bounding_box(css(outer)))
  not boxes.is_empty()
    and boxes.all(box => box.x >= frame.x and box.x + box.width <= frame.x + frame.width + 0.5)
}

pub fn is_inside(tab: BrowserTab, inner: Str, outer: Str) -> Bool {
  (box, frame) = (tab.bounding_box(css(inner)), tab.bounding_box(css(outer)))
  is_within_sides(tab, inner, outer)
    and box.y >= frame.y
    and box.y + box.height <= frame.y + frame.height
}
