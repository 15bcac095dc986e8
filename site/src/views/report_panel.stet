// The morning's report, with callers' waits beside each listener's heaviest hour.
import fields
import extra/data_table
import ../rules/night { names }
import ../rules/outcome { strain_aim, wait_aim }
import ../rules/report { ListenerReport, Report }
import ../rules/stretch { stretch_minutes }
import ../session
import ../words

pub view ReportPanel() {
  <section class="panel" aria-labelledby="report-title">
    <header>
      <h2 id="report-title">"Morning report"</h2>
      <p>
        if session.is_over {
          "How the night went."
        } else {
          "How the night will go, if you change nothing more."
        }
      </p>
    </header>
    <p class="verdict">{words.verdict(session.report)}</p>
    <div class="sides">
      <Callers report={session.report}/>
      <Listeners report={session.report}/>
    </div>
  </section>
}

view Callers(report: Report) {
  <div class="side">
    <h3>"Callers' waits"</h3>
    <dl class="figures">
      <div><dt>"Answered"</dt><dd>{report.waits.size}</dd></div>
      <div><dt>"Average wait"</dt><dd>"{report.average_wait().to_fixed(1)} min"</dd></div>
      <div><dt>"Longest"</dt><dd>"{report.longest_wait()} min"</dd></div>
      <div>
        <dt>"Over {wait_aim} min"</dt>
        <dd class.missed={report.late_callers() > 0}>{report.late_callers()}</dd>
      </div>
    </dl>
    <WaitBars report={report}/>
    <small>
      "Each bar is one caller, in the order that they rang. Nobody hangs up, so every wait counts."
    </small>
  </div>
}

view WaitBars(report: Report) {
  live top = max(report.longest_wait(), 2 * wait_aim)

  <div class="bars" role="img" aria-label="A bar for each caller's wait">
    <div class="aim" style.bottom="{wait_aim * 100 / @top}%">"{wait_aim} min"</div>
    for number, wait in report.waits key number {
      <div
        class="wait"
        class.late={wait > wait_aim}
        style.height="{wait * 100 / @top}%"
        data-tip="Rang at {words.clock(session.night.callers[number].rang_at)}, and waited {wait} min"
      ></div>
    }
  </div>
}

data Row {
  name: Text,
  start: Int?,
  average: Int,
  peak: Int,
  calls: Int,
  hard_calls: Int,
  talks: Int,
  longest_wait: Int?,
}

Row is fields.Fields

fn row_for(listener: ListenerReport) -> Row {
  Row {
    name: names[listener.seat],
    start: listener.heaviest.start,
    average: listener.heaviest.average,
    peak: listener.heaviest.peak,
    calls: listener.calls,
    hard_calls: listener.hard_calls,
    talks: listener.talks,
    longest_wait: listener.longest_wait,
  }
}

view Listeners(report: Report) {
  live columns = [
    data_table.column("name", "Listener"),
    data_table.column("start", "Heaviest hour"),
    data_table.column("average", "Strain"),
    data_table.column("peak", "Peak"),
    data_table.column("calls", "Calls"),
    data_table.column("hard_calls", "Hard"),
    data_table.column("talks", "Talks"),
    data_table.column("longest_wait", "Longest wait"),
  ]
  live table = data_table.table(report.listeners.map(row_for), row => row.name, @columns)

  <div class="side">
    <header>
      <h3>"Listeners' heaviest stretches"</h3>
      <p class="backup-time">"Backup time " <b>{words.duration(report.backup_time)}</b></p>
    </header>
    <data_table.Table table={@table} label="Listeners" cards={false} class="listeners pin-first">
      view cell(row, field) {
        match field {
          "start" => if row.start is some(start) {
            <HourLink name={row.name} start={start}/>
          } else {
            "—"
          }
          "average" => <b class.missed={row.average > strain_aim}>{row.average}</b>
          "longest_wait" => if row.longest_wait is some(wait) { "{wait} min" } else { "No calls" }
          else => "{@table.cell_text(row, field)}"
        }
      }
    </data_table.Table>
    <small>
      "Strain is the average over that hour, and Peak is its highest point. Hard includes severe. "
      "A dash means that their strain never rose. "
      "Longest wait is among the callers whom that listener answered. "
      "Backup time runs from each backup's waking until they go or the night ends."
    </small>
  </div>
}

view HourLink(name: Str, start: Int) {
  live hour = "{words.clock(start)}–{words.clock(start + stretch_minutes)}"

  <button
    class="link"
    aria-label="{@hour}, go to {name}'s heaviest hour"
    on.click={session.revisit(start)}
  >
    {@hour}
  </button>
}
