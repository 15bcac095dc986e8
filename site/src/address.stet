// Keeps the scenario in the page's address, so that a reload or a link brings back the same night.
import browser
import router
import widgets/toasts
import ./rules/link
import ./rules/scenario { Scenario }
import ./session

pub fn linked_scenario() -> Scenario? { link.read(try router.query("night")) }

fn save() { router.replace("?night={link.write(session.scenario)}") }

task warn_of_broken_link {
  if router.query("night") is not none and linked_scenario() is none {
    toasts.show("That link couldn't be read, so here's a fresh night.", kind: :warning)
  }
}

// Browsers limit how often an address may change, so this waits for a slider to come to rest.
task follow_scenario {
  restart on session.scenario

  await sleep(300ms)
  if session.scenario != (linked_scenario() else Scenario {}) { save() }
}

pub action copy_link() {
  skip if running

  save()
  if await Clipboard.write(window.location.href) {
    toasts.show("Link copied. It has these calls and all your decisions.", kind: :success)
  } else {
    toasts.show(
      "This browser wouldn't copy it, but the address bar has the same link.",
      kind: :warning,
    )
  }
}
