// The rest policy at the minute that's on show. A change holds from that minute on.
import ../rules/policy { Focus, Rota }
import ../session { change_policy, hold_setting, let_go }
import ../words

pub view PolicyPanel() {
  live policy = session.frame.policy

  <section class="panel" aria-labelledby="policy-title">
    <header>
      <h2 id="policy-title">"Rest policy"</h2>
      <p>
        if session.is_over {
          "The night is over. Go back to change it."
        } else {
          "Changes hold from {words.clock(session.minute)} on."
        }
      </p>
    </header>
    <fieldset disabled={session.is_over}>
      <Slider
        label="Quiet time after a hard call"
        unit="min"
        amount={@policy.rest}
        least={0}
        most={30}
        on.slide={hold_setting(:rest(value))}
      />
      <Slider
        label="A talk is owed from"
        unit="strain"
        amount={@policy.talk_level}
        least={20}
        most={100}
        on.slide={hold_setting(:talk_level(value))}
      />
      <Slider
        label="A talk lasts"
        unit="min"
        amount={@policy.talk_length}
        least={5}
        most={30}
        on.slide={hold_setting(:talk_length(value))}
      />
      <Choice label="Who answers next">
        for rota in Rota.all {
          <button aria-pressed={rota == @policy.rota} on.click={change_policy(:rota(rota))}>
            {words.rota_label(rota)}
          </button>
        }
      </Choice>
      <Choice label="When nothing is urgent, the supervisor favors">
        for focus in Focus.all {
          <button aria-pressed={focus == @policy.focus} on.click={change_policy(:focus(focus))}>
            {words.focus_label(focus)}
          </button>
        }
      </Choice>
    </fieldset>
    <button
      class="small"
      disabled={not session.plan.changes_policy_midway()}
      on.click={session.use_all_night(@policy)}
    >
      "Use this policy all night"
    </button>
  </section>
}

// A drag that's interrupted, or that ends where it began, sends no `change`.
view Slider(label: Str, unit: Str, amount: Int, least: Int, most: Int, on.slide: Int) {
  <div class="setting">
    <p aria-hidden="true">{label}<b>"{amount} {unit}"</b></p>
    <input
      type="range"
      aria-label={label}
      aria-valuetext="{amount} {unit}"
      min={least}
      max={most}
      value={amount}
      on.input={on.slide(value)}
      on.change={let_go()}
      on.pointerup={let_go()}
      on.pointercancel={let_go()}
    />
  </div>
}

view Choice(label: Str, children: view()) {
  <div class="setting">
    <p aria-hidden="true">{label}</p>
    <div class="segmented" role="group" aria-label={label}>children()</div>
  </div>
}
