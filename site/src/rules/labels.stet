// Chooses which of a picture's labels to show, so that each can be read.

// A label takes up `width` by `height`, centered on x and y. `id` says what it belongs to.
pub data Label { id: Int, x: Int, y: Int, width: Int, height: Int }

fn Label.covers(self, other: Label) -> Bool {
  2 * (@x - other.x).abs() < @width + other.width
    and 2 * (@y - other.y).abs() < @height + other.height
}

// `wanted` has those that matter most first.
pub fn those_that_fit(wanted: [Label]) -> List<Label> {
  claim result.first() == wanted.first()
  claim every label in result { wanted.has(label) }
  claim every later, label in result {
    every earlier in result[..later] { not earlier.covers(label) }
  }

  // A label is only left out for lack of room.
  claim every label in wanted { result.has(label) or result.any(it => it.covers(label)) }

  var shown = List<Label>()
  for label in wanted {
    if not shown.any(it => it.covers(label)) { shown.push(label) }
  }

  shown
}

test "labels may touch, and one that's left out takes no room" {
  wanted = [(0, 0), (49, 17), (50, 0), (0, 18), (0, 0)]
  labels =
    List.filled_by(5, id => Label { id, x: wanted[id].0, y: wanted[id].1, width: 50, height: 18 })
  expect those_that_fit(labels).map(it => it.id) == [0, 2, 3]
}
