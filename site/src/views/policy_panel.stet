// The rest policy at the minute that's on show. A change holds from that minute on.
import ../rules/policy { Focus, Rota }
import ../session { change_policy, hold }
import ../words
import ./controls { Choice, FromNowOn, Slider }

pub view PolicyPanel() {
  live policy = session.frame.policy

  <section class="panel" aria-labelledby="policy-title">
    <header>
      <h2 id="policy-title">"Rest policy"</h2>
      <p><FromNowOn/></p>
    </header>
    <fieldset disabled={session.is_over}>
      <Slider
        label="Quiet time after a hard call"
        reading="{@policy.rest} min"
        amount={@policy.rest}
        least={0}
        most={30}
        on.slide={hold(:change(:rest(value)))}
      />
      <Slider
        label="A talk is owed from"
        reading="{@policy.talk_level} strain"
        amount={@policy.talk_level}
        least={20}
        most={100}
        on.slide={hold(:change(:talk_level(value)))}
      />
      <Slider
        label="A talk lasts"
        reading="{@policy.talk_length} min"
        amount={@policy.talk_length}
        least={5}
        most={30}
        on.slide={hold(:change(:talk_length(value)))}
      />
      <Choice label="Who answers next">
        for rota in Rota.all {
          <button aria-pressed={rota == @policy.rota} on.click={change_policy(:rota(rota))}>
            {words.rota_label(rota)}
          </button>
        }
      </Choice>
      <Choice label="When nothing is urgent, the supervisor favors">
        for focus in Focus.all {
          <button aria-pressed={focus == @policy.focus} on.click={change_policy(:focus(focus))}>
            {words.focus_label(focus)}
          </button>
        }
      </Choice>
    </fieldset>
    <button
      class="small"
      disabled={not session.plan.changes_policy_midway()}
      on.click={session.use_all_night(@policy)}
    >
      "Use this policy all night"
    </button>
  </section>
}
