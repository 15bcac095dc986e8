// The view from the room's window: the sky, and a town in which each caller is one lit window.
import random
import ../rules/demand { open_minutes }

pub const width = 1400
pub const horizon = 190

pub data Point { x: Int, y: Int }

data Building { x: Int, width: Int, top: Int }

const buildings: List<Building> = make_buildings()

// Callers live high enough up not to be hidden by anyone's cloud.
const homes: List<Building> = buildings.filter(it => it.top < 104 and 20 < it.x < width - 60)
const stars: Text = make_stars()

fn make_buildings() -> List<Building> {
  var rng = random.new(7), made = List<Building>(), x = -6
  while x < width {
    building = Building { x, width: 8 + 12 * rng.between(2, 4), top: rng.between(62, 118) }
    x += building.width + rng.between(-2, 5)
    made.push(building)
  }

  made
}

// A path of dots, which round caps make visible.
fn make_stars() -> Text {
  var rng = random.new(3)
  List.filled_by(90, _ => "M{rng.below(width)} {rng.below(105)}h0").join("")
}

fn Building.dark_windows(self) -> Text {
  var path = ""
  for y in @top + 8..horizon by 14 {
    for x in @x + 7..@x + @width - 6 by 12 { path.add("M{x} {y}h6v7h-6z") }
  }

  path
}

// The middle of a caller's window. Callers who ring one after another live well apart.
pub fn home_of(caller: Int) -> Point {
  building = homes[(2 + caller * 7) % homes.size]
  Point { x: building.x + 10 + 12 * (caller / homes.size % 2), y: building.top + 11 }
}

expect homes.size >= 15 and homes.size % 7 != 0

pub view City(minute: Int) {
  live progress = min(F64(minute) / F64(open_minutes), 1.1)
  live dawn = ((@progress - 0.8) * 5.0).clamp(0.0, 1.0)
  live moon_x = 790.0 + 390.0 * @progress
  live moon_y = 26.0 + 110.0 * (@progress - 0.45) * (@progress - 0.45)

  <defs>
    <linearGradient id="night-sky" x2="0" y2="1">
      <stop offset="0" stop-color="#0a1030"/>
      <stop offset="1" stop-color="#33407e"/>
    </linearGradient>
    <linearGradient id="dawn-sky" x2="0" y2="1">
      <stop offset="0" stop-color="#5578b5"/>
      <stop offset="0.45" stop-color="#e7a699"/>
      <stop offset="0.8" stop-color="#ffd9a0"/>
    </linearGradient>
  </defs>
  <rect width={width} height={horizon} fill="url(#night-sky)"/>
  <path d={stars} stroke="#dfe5ff" stroke-width="1.6" stroke-linecap="round" opacity="0.6"/>
  <rect class="dawn" width={width} height={horizon} fill="url(#dawn-sky)" opacity={@dawn}/>
  <path
    d="M0-14a14 14 0 1 0 13 19a12 12 0 0 1-13-19z"
    fill="#f6efd6"
    transform="translate({@moon_x} {@moon_y})"
  />
  for building in buildings key building.x {
    <rect
      x={building.x}
      y={building.top}
      width={building.width}
      height={horizon - building.top}
      fill="#121838"
    />
    <path d={building.dark_windows()} fill="#1c2450"/>
  }
}
