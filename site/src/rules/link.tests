import ./demand { Demand, Seed }
import ./moves { Minute, Move, plan_of }
import ./scenario { Scenario }

test "a scenario reads back as it was written" (
  demand: Demand,
  seed: Seed,
  moves: [(Minute, Move)],
) {
  scenario = Scenario { demand, seed, plan: plan_of(moves) }
  expect read(write(scenario)) == some(scenario)
}

test "links that have been shared keep their meaning" {
  plan = plan_of([
    (0, :wake(4)),
    (1, :offer_talk(2)),
    (2, :ask_for_help(3)),
    (90, :change(:rest(20))),
    (90, :change(:talk_level(40))),
    (90, :change(:talk_length(25))),
    (90, :change(:rota(:most_rested))),
    (90, :change(:focus(:live_calls))),
    (91, :set_wake_rule(30)),
    (92, :set_wake_rule(0)),
    (93, :send_home(4)),
  ])

  expect read("bad_news-7-0w4-1t2-2u3-90r20-90s40-90m25-90a0-90f1-91b30-92b0-93h4")
    == some(Scenario { demand: :bad_news, seed: 7, plan })
}

test "a code that's cut short or out of range is refused" {
  expect read(
    each("", "busy", "busy-", "busy-0", "calm-1", "busy-1-", "busy-1-5", "busy-1-5w", "busy-1-w4")
  ) is none
  expect read(
    each("busy-1-5w6", "busy-1-5r31", "busy-1-5a3", "busy-1-5é1", "busy-1-99999999999999999999w4")
  ) is none
  expect read(each("busy-45-0b31", "busy-45-0h6")) is none
}
