// Keeps the scenario in the page's address, so that a reload or a link brings back the same night.
import browser
import router
import widgets/toasts
import ./rules/link
import ./rules/scenario { Scenario }
import ./session

pub fn linked_scenario() -> Scenario? { link.read(try router.query("night")) }

// Browsers limit how often an address may change: Safari to 100 times in 30 seconds. So it changes
// at once for a burst of decisions, and past that, as when a key repeats, only as the count drains.
const burst = 20
const drain_time = 500ms
var recent_saves = 0

fn save() {
  router.replace("?night={link.write(session.decided)}")
  @recent_saves += 1
}

task drain {
  run while @recent_saves > 0

  loop {
    await sleep(drain_time)
    @recent_saves -= 1
  }
}

task warn_of_broken_link {
  if router.query("night") is not none and linked_scenario() is none {
    toasts.show("That link couldn't be read, so here's a fresh night.", kind: :warning)
  }
}

task follow_scenario {
  run while @recent_saves < burst
  restart on session.decided

  if session.decided != (linked_scenario() else Scenario {}) { save() }
}

pub action copy_link() {
  skip if running

  save()
  if await Clipboard.write(window.location.href) {
    toasts.show("Link copied. It has these calls and all your decisions.", kind: :success)
  } else {
    toasts.show(
      "This browser wouldn't copy it, but the address bar has the same link.",
      kind: :warning,
    )
  }
}
