// A picture of the room at the minute that's on show. It says nothing that the cards don't, apart
// from how long callers have been waiting.
import ../rules/activity { activity_of }
import ../rules/labels { Label, those_that_fit }
import ../rules/listener { points }
import ../rules/night { Frame, names }
import ../rules/outcome { strain_aim, wait_aim }
import ../session
import ../words
import ./city { City, Point, home_of, horizon, width }
import ./figures { Chair, Cloud, Desk, Figure, Look, Mug, SofaBack, SofaFront }

const height = 280
const desk_top = 244
const sofa_x = 1300

// The room that a caller's label needs at the size that room.css gives it, even in a wide font.
const letter_width = 10
const label_height = 18

// Each desk is above its listener's card.
fn desk_x(seat: Int) -> Int { 100 + 200 * seat }

fn place_of_listener(frame: Frame, seat: Int) -> Point {
  Point { x: if frame.is_talking(seat) { sofa_x - 38 } else { desk_x(seat) }, y: desk_top }
}

fn place_of_supervisor(frame: Frame) -> Point {
  if frame.post is some(post) and not post.need.is_talk() {
    return Point { x: desk_x(post.seat) + 54, y: desk_top - 16 }
  }

  Point { x: sofa_x + 38, y: desk_top }
}

live waiting = List.filled_by(session.frame.waiting(), place => session.frame.answered + place)

fn wait_of(caller: Int) -> Int { session.minute - session.night.callers[caller].rang_at }
fn wait_text(caller: Int) -> Text { "{wait_of(caller)} min" }

// It goes below their window, since the caption and the count of callers lie over the sky.
fn label_for(caller: Int) -> Label {
  home = home_of(caller)
  Label {
    id: caller,
    x: home.x,
    y: home.y + 24,
    width: letter_width * wait_text(caller).size,
    height: label_height,
  }
}

pub view Room() {
  live frame = session.frame

  <div class="room" class.moving={session.is_playing}>
    <div class="view"><Picture/></div>
    <p class="queue" class.has-callers={@frame.waiting() > 0}>
      <span>{words.queue_status(@frame)}</span>
      if @waiting.first() is some(caller) {
        <span class="longest">"longest {wait_text(caller)}"</span>
      }
    </p>
  </div>
}

view Picture() {
  live frame = session.frame

  <svg
    viewBox="0 0 {width} {height}"
    role="img"
    aria-label="The room at {words.clock(session.minute)}"
  >
    <City minute={session.minute}/>
    <path class="window-frame" d="M200 0v{horizon}M600 0v{horizon}M1000 0v{horizon}"/>
    <rect class="wall" y={horizon} width={width} height={height - horizon}/>
    <path class="window-frame" d="M0 {horizon}h{width}"/>
    for seat in 0..names.size { <CallLine frame={@frame} seat={seat}/> }
    for number in @waiting { <WaitingCaller number={number}/> }
    for seat in 0..names.size {
      <g transform="translate({desk_x(seat)} {desk_top})"><Chair/></g>
    }
    <g transform="translate({sofa_x} {desk_top})"><SofaBack/></g>
    <Walker place={place_of_supervisor(@frame)} class="supervisor-figure">
      <Figure look={:morag}/>
    </Walker>
    for seat in 0..names.size { <Volunteer frame={@frame} seat={seat}/> }
    for seat in 0..names.size { <Workplace frame={@frame} seat={seat}/> }
    <g transform="translate({sofa_x} {desk_top})"><SofaFront/></g>
    for label in those_that_fit(@waiting.map(label_for)) key label.id { <WaitLabel label={label}/> }
  </svg>
}

view Walker(place: Point, children: view(), ...g) {
  <g ... style.translate="{place.x}px {place.y}px">children()</g>
}

view Volunteer(frame: Frame, seat: Int) {
  live listener = frame.listeners[seat]
  live strain = points(@listener.strain)

  if @listener.presence.is_in_room() {
    <Walker place={place_of_listener(frame, seat)} class="volunteer">
      <Figure
        look={Look.all[seat]}
        strain={@strain}
        has_headset={@listener.live is not none}
        has_hand_up={@listener.is_urgent()}
      />
      <Cloud strain={@strain} is_raining={@strain > strain_aim}/>
      if @listener.is_urgent() { <circle class="alarm" cx="-34" cy="-68" r="14"/> }
    </Walker>
  }
}

view Workplace(frame: Frame, seat: Int) {
  live activity = activity_of(frame, seat)

  <g transform="translate({desk_x(seat)} {desk_top})">
    <Desk is_lit={@activity is not :asleep | :gone}/>
    if @activity is :resting | :owed_talk { <Mug/> }
    if @activity == :asleep { <text class="absence" y="-14">"z z z"</text> }
    if @activity == :gone { <text class="absence" y="-14">"gone home"</text> }
  </g>
}

// A thread from a caller's window to the listener who's with them.
view CallLine(frame: Frame, seat: Int) {
  if frame.listeners[seat].live is some(live) {
    home = home_of(live.number)
    (x, y) = (desk_x(seat) + 18, desk_top - 50)
    <g class="call {activity_of(frame, seat).tone()}">
      <path d="M{home.x} {home.y}C{home.x} {home.y - 75} {x + 20} {y - 170} {x} {y}"/>
      <LitWindow at={home}/>
    </g>
  }
}

view WaitingCaller(number: Int) {
  live home = home_of(number)

  <g class="waiting" class.late={wait_of(number) > wait_aim}>
    <circle class="alarm" cx={@home.x} cy={@home.y} r="14"/>
    <LitWindow at={@home}/>
  </g>
}

view WaitLabel(label: Label) {
  <g class="waiting" class.late={wait_of(label.id) > wait_aim}>
    <text x={label.x} y={label.y}>{wait_text(label.id)}</text>
  </g>
}

view LitWindow(at: Point) {
  <circle class="halo" cx={at.x} cy={at.y} r="11"/>
  <rect class="pane" x={at.x - 4} y={at.y - 4} width="8" height="9"/>
}
