// How a night is judged. The aims, the verdict, the comparison and the hundred nights all ask here.
import ./demand { open_minutes }

// The coordinator's two aims: nobody waits longer than this many minutes, and nobody's heaviest
// hour averages more than this many points.
pub const wait_aim = 10
pub const strain_aim = 60

// Nobody can sustain a shift that ends after this minute, which is 07:30. It's not an aim.
pub const latest_end = open_minutes + 90

// `overtime` is in minutes after closing time.
pub data Outcome { longest_wait: Int, heaviest_hour: Int, overtime: Int }

pub fn Outcome.is_prompt(self) -> Bool { @longest_wait <= wait_aim }
pub fn Outcome.is_light(self) -> Bool { @heaviest_hour <= strain_aim }
pub fn Outcome.meets_aims(self) -> Bool { @is_prompt() and @is_light() }

pub fn Outcome.ends_at(self) -> Int { open_minutes + @overtime }
pub fn Outcome.ends_late(self) -> Bool { @ends_at() > latest_end }

pub fn Outcome.is_good(self) -> Bool { @meets_aims() and not @ends_late() }
