// The whole night at a glance, with a lane for the queue, each listener and the supervisor. In a
// lane's drawing, x is the minute.
import ../rules/activity { Activity, activity_of }
import ../rules/listener { points }
import ../rules/night { Frame, names, supervisor }
import ../rules/outcome { strain_aim, wait_aim }
import ../rules/report { ListenerReport }
import ../rules/runs { runs_of }
import ../rules/stretch { stretch_minutes }
import ../session
import ../words
import ./range { Range }

const legend: List<(Literal, Text)> = [
  ("gentle", "Gentle call"),
  ("heavy", "Heavy"),
  ("hard", "Hard"),
  ("severe", "Severe"),
  ("urgent", "Urgent request"),
  ("resting", "Quiet time"),
  ("owed", "Owed a talk"),
  ("talk", "In a talk"),
  ("away", "On the way"),
  ("gone", "Gone home"),
]

live span = session.night.last_minute()

fn percent_across(minute: Int) -> F64 { F64(minute) * 100.0 / F64(@span) }

// The outline of an area chart whose floor is at y = 100.
fn area_under(heights: [Int]) -> Text {
  var path = "M0 100"
  for minute, height in heights { path.add("L{minute} {100 - height}") }
  "{path}V100z"
}

pub view Timeline() {
  <section class="panel timeline" aria-labelledby="timeline-title">
    <header>
      <h2 id="timeline-title">"The whole night"</h2>
      <p>
        "Drag along it to go to any minute. What's dimmed is still to come, and can be changed."
      </p>
    </header>
    <div class="lanes">
      <Hours/>
      <QueueLane/>
      for listener in session.report.listeners key listener.seat {
        <ListenerLane report={listener}/>
      }
      <SupervisorLane/>
      <Scrubber/>
    </div>
    <ul class="legend">
      for (tone, label) in legend key label { <li class={tone}>{label}</li> }
      <li class="strain-key">"Strain"</li>
      <li class="stretch-key">"Heaviest hour"</li>
      <li class="aim-key">"Aim"</li>
    </ul>
  </section>
}

// No more fit along the lanes, so a longer night skips some hours.
const most_hours_marked = 13

view Hours() {
  live step = 60 * @span.ceil_div(60 * most_hours_marked)

  <div class="hours" aria-hidden="true">
    for minute in 0..=@span by @step {
      <span style.left="{percent_across(minute)}%">{words.time_of_day(minute)}</span>
    }
    <b>"Worst"</b>
  </div>
}

view Lane(name: Str, children: view(), figure: Str = "", is_over_aim: Bool = false, ...div) {
  <div class="lane" ...>
    <span class="name">{name}</span>
    <div class="track">children()</div>
    <span class="figure" class.missed={is_over_aim}>{figure}</span>
  </div>
}

// A chart of values from 0 to 100, with a line at `aim`.
view Area(heights: [Int], aim: Int, children: view()) {
  <svg class="area" viewBox="0 0 {@span} 100" preserveAspectRatio="none" aria-hidden="true">
    children()
    <path class="level" d={area_under(heights)}/>
    <path class="aim" d="M0 {100 - aim}H{@span}"/>
  </svg>
}

view Strip(children: view()) {
  <svg class="strip" viewBox="0 0 {@span} 10" preserveAspectRatio="none" aria-hidden="true">
    children()
  </svg>
}

// It stops just short of the next block, so that two calls in a row can be told apart.
view Block(start: Int, minutes: Int, tone: Literal, height: Int = 10) {
  <rect class={tone} x={start} y={(10 - height) / 2} width={F64(minutes) - 0.5} height={height}/>
}

// A journey leaves room for its outline.
table block_height(activity: Activity) -> Int {
  :on_call(_) or :in_talk => 10
  :on_the_way             => 8
  :gone                   => 2
  else                    => 4
}

view QueueLane() {
  live longest = session.report.longest_wait()
  live top = max(@longest, 2 * wait_aim)
  live heights = List.filled_by(@span + 1, minute => session.night.wait_at(minute) * 100 / @top)

  <Lane name="Waits" class="queue-lane" figure="{@longest} min" is_over_aim={@longest > wait_aim}>
    <Area heights={@heights} aim={wait_aim * 100 / @top}></Area>
  </Lane>
}

view ListenerLane(report: ListenerReport) {
  live seat = report.seat
  live strains = session.night.frames.map(frame => points(frame.listeners[@seat].strain))
  live requests = runs_of(session.night.frames.map(frame => frame.listeners[@seat].is_urgent()))
  live activities = runs_of(
    session.night.frames.map(
      frame => (activity_of(frame, @seat), frame.listeners[@seat].live?.number)
    )
  )

  <Lane
    name={names[@seat]}
    data-seat={@seat}
    figure="{report.heaviest.average}"
    is_over_aim={report.heaviest.average > strain_aim}
  >
    <Area heights={@strains} aim={strain_aim}>
      if report.heaviest.start is some(start) {
        <rect class="stretch" x={start} width={min(stretch_minutes, @span - start)} height="100"/>
      }
    </Area>
    <Strip>
      for run in @activities key run.start {
        (activity, _) = run.value
        if activity is :asleep | :ready { continue }
        <Block
          start={run.start}
          minutes={run.minutes}
          tone={activity.tone()}
          height={block_height(activity)}
        />
      }
      for run in @requests key run.start {
        if run.value {
          <Block start={run.start} minutes={run.minutes} tone="urgent"/>
        }
      }
    </Strip>
  </Lane>
}

view SupervisorLane() {
  live visits = runs_of(session.night.frames.map(frame => visit_in(frame)))

  <Lane name={supervisor} class="supervisor-lane">
    <Strip>
      for run in @visits key run.start {
        (_, tone) = run.value else continue
        <Block start={run.start} minutes={run.minutes} tone={tone}/>
      }
    </Strip>
  </Lane>
}

// The seat of whoever the supervisor is with, and the tone of what they're doing.
fn visit_in(frame: Frame) -> (Int, Literal)? {
  post = try frame.post
  (post.seat, if post.need == :urgent { "urgent" } else { activity_of(frame, post.seat).tone() })
}

// An unseen slider lies over the lanes, so the pointer, a finger and the arrow keys all work.
view Scrubber() {
  <div class="scrubber">
    <div class="future" style.left="{percent_across(session.minute)}%"></div>
    <Range
      class="time"
      aria-label="Time of night"
      aria-valuetext={words.clock(session.minute)}
      min="0"
      max={@span}
      amount={session.minute}
      on.slide={session.go_to(value)}
    />
  </div>
}
