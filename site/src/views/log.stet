// The night told in sentences, up to the minute that's on show.
import ../rules/events { Happening }
import ../session
import ../words

live so_far = session.events.filter(event => event.minute <= session.minute)

// A line over the room, which says what has just happened.
pub view Caption() {
  live latest = @so_far.last()?.minute else 0

  <p class="caption">
    if session.minute == 0 {
      "You coordinate a helpline tonight. Press Play, then find a way to keep waits short and strain low."
    } else if session.is_over {
      "Morning. Every call was heard out, and every talk was had."
    } else {
      <time>{words.clock(@latest)}</time>
      {@so_far.filter(event => event.minute == @latest).map(words.tell).join(" ")}
    }
  </p>
}

pub view Log() {
  <ol class="log" aria-label="Log, newest first" tabindex="0">
    for place, event in reverse @so_far key place {
      <li class={tone_of(event.what)}>
        <time>{words.clock(event.minute)}</time><span>{words.tell(event)}</span>
      </li>
    }
  </ol>
}

table tone_of(what: Happening) -> Literal {
  :asks_for_help                         => "urgent"
  :is_owed_talk(_) or :is_interrupted(_) => "owed"
  :starts_talk or :resumes_talk(_) or :finishes_talk(_) => "talk"
  else                                   => "ready"
}
