// A card for each listener and one for the supervisor, in the order that they sit in the room.
import icons { Icon }
import ../rules/activity { activity_of }
import ../rules/console { choose_listener }
import ../rules/listener { points }
import ../rules/night { names, on_duty, supervisor }
import ../rules/outcome { strain_aim }
import ../session
import ../words { Status }

pub view Team() {
  live next = choose_listener(session.frame.listeners, session.frame.policy.rota)

  <ul class="team" aria-label="The team">
    for seat in 0..names.size {
      <ListenerCard seat={seat} is_next={@next == some(seat)}/>
    }
    <SupervisorCard/>
  </ul>
}

view ListenerCard(seat: Int, is_next: Bool) {
  live listener = session.frame.listeners[seat]
  live strain = points(@listener.strain)

  <li
    class="person {activity_of(session.frame, seat).tone()}"
    class.urgent={@listener.is_urgent()}
    class.backup={seat >= on_duty}
  >
    <header>
      <h3>{names[seat]}</h3>
      if is_next and not session.is_over { <span class="tag next">"Answers next"</span> }
      if @listener.presence == :leaving { <span class="tag leaving">"Going home"</span> }
    </header>
    <StatusLines status={words.listener_status(session.frame, seat)}/>
    if @listener.presence.is_in_room() or @listener.presence == :gone {
      <div class="strain" class.over={@strain > strain_aim}>
        <span>"Strain"</span>
        <div class="gauge"><div style.width="{@strain}%"></div></div>
        <b>{@strain}</b>
      </div>
    }
    if seat >= on_duty and @listener.presence.can_be_sent_home() { <SendHomeButton seat={seat}/> }
    if @listener.presence.is_in_room() {
      <SupportButtons seat={seat}/>
    } else if @listener.presence == :asleep {
      <footer>
        <button class="small" disabled={session.is_over} on.click={session.decide(:wake(seat))}>
          <Icon name={icons.alarm_clock}/>"Wake {names[seat]}"
        </button>
      </footer>
    }
  </li>
}

view SendHomeButton(seat: Int) {
  <footer class="send-home">
    <button
      class="small"
      aria-label="Send home {names[seat]}"
      data-tip="They go for the night, after finishing any call and any talk that they're owed"
      disabled={session.is_over}
      on.click={session.send_home(seat)}
    >
      <Icon name={icons.house}/>"Send home"
    </button>
  </footer>
}

view SupportButtons(seat: Int) {
  live listener = session.frame.listeners[seat]

  <footer>
    <button
      class="small"
      aria-label="Talk for {names[seat]}"
      data-tip="No new calls until they've had a recovery talk"
      disabled={@listener.talk is not none or session.is_over}
      on.click={session.decide(:offer_talk(seat))}
    >
      <Icon name={icons.coffee}/>"Talk"
    </button>
    <button
      class="small"
      aria-label="Urgent help for {names[seat]}"
      data-tip="Have them ask for the supervisor during this call"
      disabled={@listener.live is none or @listener.is_urgent()}
      on.click={session.decide(:ask_for_help(seat))}
    >
      <Icon name={icons.hand}/>"Urgent"
    </button>
  </footer>
}

view SupervisorCard() {
  live owed = session.frame.listeners.count(listener => listener.talk is not none)

  <li class="person talk supervisor">
    <header><h3>{supervisor}</h3><span class="tag">"Supervisor"</span></header>
    <StatusLines status={words.supervisor_status(session.frame)}/>
    <p class="owes">
      if @owed == 0 { "No talks owed" } else { "{@owed.with_noun("talk", "talks")} owed" }
    </p>
  </li>
}

view StatusLines(status: Status) {
  <p class="doing"><strong>{status.headline}</strong><small>{status.detail}</small></p>
}
