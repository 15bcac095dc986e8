// The rule for waking a backup, at the minute that's on show. A change holds from that minute on.
import ../rules/wake_rule { never_wake }
import ../session
import ./controls { FromNowOn, Slider }

pub view RulePanel() {
  live rule = session.frame.wake_rule

  <section class="panel" aria-labelledby="rule-title">
    <header><h2 id="rule-title">"Standing rule"</h2><p><FromNowOn/></p></header>
    <Slider
      label="Wake a backup when nobody is ready for"
      reading={if @rule == never_wake { "Never" } else { "{@rule} min" }}
      amount={@rule}
      least={never_wake}
      most={30}
      on.slide={session.hold(:set_wake_rule(value))}
    />
  </section>
}
