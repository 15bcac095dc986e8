// The people and the furniture. Each is drawn around x = 0, with the desks' tops at y = 0.

// By seat, and then the supervisor.
pub table Look | skin: Literal | hair: Literal | clothes: Literal | hairline: Str {
  amara        | "#8d5a3c"     | "#4a2e29"     | "#e0924f"        | "M-16 2a21 21 0 1 1 32 0q-2-12-16-12t-16 12z"
  ben          | "#efc3a2"     | "#a85f32"     | "#5b8fd0"        | "M-16 0q-3-20 16-20t16 20q-3-8-8-11q-10 5-21 3z"
  chen         | "#e5bb8f"     | "#454560"     | "#b36fa5"        | "M-18 15q-5-35 18-35t18 35h-4v-22h-28v22z"
  dara         | "#c68f66"     | "#6b4630"     | "#7fa862"        | "M-16 0q-2-17 10-19a8 8 0 1 1 12 0q12 2 10 19q-8-4-16-12q-8 8-16 12z"
  eli          | "#f2d0b5"     | "#d9b65f"     | "#cf6a64"        | "M-16-1q-2-19 16-19t16 19q-14-2-22-10q-3 7-10 10z"
  farah        | "#b57f57"     | "#7a68c2"     | "#6355a3"        | "M0-21q20 0 20 22q0 23-20 25q-20-2-20-25q0-22 20-22zm0 10q-13 0-13 12q0 14 13 14t13-14q0-12-13-12z"
  morag        | "#ecc5ab"     | "#dfe2ec"     | "#3fae88"        | "M-18 9q-5-30 18-30t18 30l-4-2q0-11-6-16q-8 6-21 6z"
}

// Strain, in points, bows their head and takes their smile.
pub view Figure(look: Look, strain: Int = 0, has_headset: Bool = false, has_hand_up: Bool = false) {
  if has_hand_up {
    <path
      d="M-19-20l-15-16v-26"
      fill="none"
      stroke={look.clothes}
      stroke-width="10"
      stroke-linecap="round"
      stroke-linejoin="round"
    />
    <circle class="hand" cx="-34" cy="-68" r="6.5" fill={look.skin}/>
  }
  <path d="M-27 30v-42q0-22 27-22t27 22v42z" fill={look.clothes}/>
  <g transform="translate(0 {-50 + strain / 14})">
    <circle r="16" fill={look.skin}/>
    <path d={look.hairline} fill={look.hair} fill-rule="evenodd"/>
    <path
      d="M-6 1v1.5M6 1v1.5M-4 8q4 {4 - strain / 14} 8 0"
      fill="none"
      stroke="#2b1d1d"
      stroke-width="2"
      stroke-linecap="round"
    />
    if has_headset {
      <path d="M-18 2a18 20 0 0 1 36 0q0 11-10 11" fill="none" stroke="#e8ebfa" stroke-width="2"/>
      <path d="M-18-1v7M18-1v7" stroke="#e8ebfa" stroke-width="6" stroke-linecap="round"/>
    }
  </g>
}

// The strain that someone carries. It grows, and rains once it's past the aim.
pub view Cloud(strain: Int, is_raining: Bool) {
  <g
    class="cloud"
    transform="translate(0 -88) scale({0.35 + F64(strain) / 95.0})"
    opacity={min(F64(strain) / 25.0, 0.95)}
  >
    <path
      d="M-20 4a10 10 0 0 1 0-20a15 15 0 0 1 28-5a13 13 0 0 1 12 25z"
      fill={if is_raining { "#7f86ad" } else { "#c3c9e8" }}
    />
    if is_raining {
      <path
        class="rain"
        d="M-19 7v12M-7 9v8M6 7v9M18 8v12"
        stroke="#9fc4f5"
        stroke-width="1.8"
        stroke-dasharray="4 4"
      />
    }
  </g>
}

pub view Chair() {
  <rect x="-31" y="-42" width="62" height="80" rx="14" fill="#2c3358"/>
}

pub view Desk(is_lit: Bool) {
  if is_lit {
    <path d="M-66-38l14-5l42 43h-72z" fill="#f5c26b" opacity="0.2"/>
  }
  <path
    d="M-84-1h16M-76-1l-6-26l17-19"
    fill="none"
    stroke="#7d84ad"
    stroke-width="2.5"
    stroke-linecap="round"
  />
  <path d="M-69-36a10 10 0 0 1 19-7z" fill={if is_lit { "#ffd98f" } else { "#4a5180" }}/>
  <rect x="-82" y="6" width="164" height="40" fill={if is_lit { "#5a4238" } else { "#2b2940" }}/>
  <rect x="-90" width="180" height="7" rx="3" fill={if is_lit { "#a87b54" } else { "#433d57" }}/>
}

pub view Mug() {
  <path d="M36-14h13v11q0 3-3 3h-7q-3 0-3-3z" fill="#e8ebfa"/>
  <path
    d="M49-11q7 3 0 7M40-19q-3-4 0-7t0-7M46-19q-3-4 0-7"
    fill="none"
    stroke="#e8ebfa"
    stroke-width="1.5"
    opacity="0.7"
  />
}

// The sofa where recovery talks happen, in two parts so that people can sit between them.
pub view SofaBack() {
  <rect x="-84" y="-32" width="168" height="70" rx="20" fill="#2b5a58"/>
}

pub view SofaFront() {
  <rect x="-80" y="12" width="160" height="34" rx="8" fill="#37706b"/>
  <path d="M-84 6v40M84 6v40" stroke="#40827a" stroke-width="18" stroke-linecap="round"/>
}
