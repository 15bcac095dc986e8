// The two figures that the night is judged by. They stay in view while the coordinator works.
import icons { Icon }
import ../rules/outcome { strain_aim, wait_aim }
import ../session

pub view Aims() {
  live outcome = session.report.outcome()

  <dl class="aims" aria-label="How the night will end">
    <Aim
      label="Longest wait tonight"
      figure="{@outcome.longest_wait} min"
      aim={wait_aim}
      is_met={@outcome.is_prompt()}
    />
    <Aim
      label="Heaviest hour tonight"
      figure="{@outcome.heaviest_hour} strain"
      aim={strain_aim}
      is_met={@outcome.is_light()}
    />
  </dl>
}

view Aim(label: Str, figure: Str, aim: Int, is_met: Bool) {
  <div class="aim" class.met={is_met}>
    <dt>{label}</dt>
    <dd>
      <Icon name={if is_met { icons.circle_check } else { icons.triangle_alert }}/>
      <b>{figure}</b>
      <small>
        if is_met { "within {aim}" } else { "aim for {aim}" }
      </small>
    </dd>
  </div>
}
