// What the coordinator can set. No setting can switch off one of the helpline's promises.

pub type Rest = Int where 0 <= it <= 30
pub type TalkLevel = Int where 20 <= it <= 100
pub type TalkLength = Int where 5 <= it <= 30

// Who answers, when several listeners are ready.
pub type Rota = most_rested | in_turn | first_desk

// Where the supervisor goes first, when nothing is urgent.
pub type Focus = talks | live_calls

pub data Policy {
  // The minutes of quiet that follow a hard or severe call.
  rest: Rest = 5,
  // A listener who ends a call with at least this many points of strain is owed a talk.
  talk_level: TalkLevel = 70,
  talk_length: TalkLength = 15,
  rota: Rota = :in_turn,
  focus: Focus = :talks,
}

// One part of a policy, with a new value.
pub type Setting =
  | rest(Rest)
  | talk_level(TalkLevel)
  | talk_length(TalkLength)
  | rota(Rota)
  | focus(Focus)

pub spec fn Policy.with_setting(self, setting: Setting) -> Policy {
  match setting {
    :rest(rest) => Policy { ..self, rest }
    :talk_level(talk_level) => Policy { ..self, talk_level }
    :talk_length(talk_length) => Policy { ..self, talk_length }
    :rota(rota) => Policy { ..self, rota }
    :focus(focus) => Policy { ..self, focus }
  }
}

pub fn Policy.apply(edit self, setting: Setting) {
  claim self == (old self).with_setting(setting)

  match setting {
    :rest(minutes) => @rest = minutes
    :talk_level(points) => @talk_level = points
    :talk_length(minutes) => @talk_length = minutes
    :rota(rota) => @rota = rota
    :focus(focus) => @focus = focus
  }
}

pub fn Policy.settings(self) -> List<Setting> {
  [:rest(@rest), :talk_level(@talk_level), :talk_length(@talk_length), :rota(@rota), :focus(@focus)]
}

pub fn Setting.is_same_part(self, other: Setting) -> Bool {
  match self {
    :rest(_) => other is :rest(_)
    :talk_level(_) => other is :talk_level(_)
    :talk_length(_) => other is :talk_length(_)
    :rota(_) => other is :rota(_)
    :focus(_) => other is :focus(_)
  }
}
