// Looking After Night Listeners: a helpline's overnight shift, to run, rewind and run better.
import browser
import site
import widgets/shortcuts
import widgets/toasts { ToastList }
import widgets/tooltips { Tooltips }
import ./commands { commands, perform }
import ./presses
import ./views/aims { Aims }
import ./views/best_panel { BestPanel }
import ./views/compare { Compare }
import ./views/help { HelpButton, Promises }
import ./views/hundred_panel { HundredPanel }
import ./views/journal { Journal }
import ./views/log { Caption }
import ./views/night_picker { NightPicker }
import ./views/policy_panel { PolicyPanel }
import ./views/report_panel { ReportPanel }
import ./views/room { Room }
import ./views/rule_panel { RulePanel }
import ./views/team { Team }
import ./views/timeline { Timeline }
import ./views/transport { Transport }

const config = site.Config { base: "./" }

view Page() {
  var keys = shortcuts.Listener()

  // A `:has` rule could tell this too, but would slow every frame of the night.
  var is_at_planning = false

  <div
    class="dark app"
    on.mount={presses.guard(element)}
    on.keydown={if @keys.press(event, commands) is some(chosen) { perform(chosen) }}
  >
    <header class="bar">
      <div class="masthead">
        <h1>"Looking After Night Listeners"</h1><NightPicker/><HelpButton/>
      </div>
      <div class="dashboard"><Aims/><Transport/></div>
    </header>
    <main class.at-planning={@is_at_planning}>
      <section id="room" class="stage" aria-label="The room"><Room/><Caption/><Team/></section>
      <div class="pair"><Timeline/><div class="settings"><PolicyPanel/><RulePanel/></div></div>
      <ReportPanel/>
      <div class="pair"><Compare/><Journal/></div>
      <div
        class="planning"
        on.pointerenter={@is_at_planning = true}
        on.pointerleave={@is_at_planning = false}
        on.focusin={@is_at_planning = true}
        on.focusout={@is_at_planning = false}
      >
        <HundredPanel/><BestPanel/>
      </div>
      <Promises/>
    </main>
    <Tooltips/>
    <ToastList/>
  </div>
}
