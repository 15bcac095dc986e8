// Finds a listener's heaviest stretch, which is the hour over which they carried the most strain.
import ./listener { Strain, points }

pub const stretch_minutes = 60

pub spec fn total_from(strains: [Strain], start: Int) -> Int {
  strains[start..start + stretch_minutes].sum()
}

// Given the strain at each minute, returns when the heaviest hour starts. The earliest wins a tie.
pub fn heaviest_start(strains: [Strain]) -> Size {
  require strains.size >= stretch_minutes

  claim result + stretch_minutes <= strains.size
  claim every start in 0..=strains.size - stretch_minutes {
    total_from(strains, start) <= total_from(strains, result)
  }

  claim every start in 0..result { total_from(strains, start) < total_from(strains, result) }

  var total: Int = strains[..stretch_minutes].sum()
  var most = total, best: Size = 0
  for start in 1..strains.size - stretch_minutes + 1 {
    invariant total == total_from(strains, start - 1)
    invariant best < start and most == total_from(strains, best)
    invariant every earlier in 0..start { total_from(strains, earlier) <= most }

    total += strains[start + stretch_minutes - 1] - strains[start - 1]
    if total > most { (most, best) = (total, start) }
  }

  best
}

// In whole points, rounded down as every strain on the page is. It has no start if the strain never
// rose, since no hour is then heavier than another.
pub data Stretch { start: Size?, average: Int, peak: Int }

pub fn heaviest_stretch(strains: [Strain]) -> Stretch {
  claim (result.start is none) == every strain in strains { strain == 0 }
  claim if result.start is none { result.average == 0 and result.peak == 0 }
  claim if result.start is some(start) {
    start + 60 <= strains.size
      and result.average == total_from(strains, start) / 600
      and result.peak == (strains[start..start + 60].max() else 0) / 10
      and (every other in 0..start { total_from(strains, other) < total_from(strains, start) })
      and every other in 0..=strains.size - 60 {
        total_from(strains, other) <= total_from(strains, start)
      }
  }

  if strains.all(strain => strain == 0) { return Stretch { start: none, average: 0, peak: 0 } }
  start = heaviest_start(strains)
  hour = strains[start..start + stretch_minutes]
  peak = hour.max() else panic("an hour has no minutes")
  Stretch { start, average: points(hour.sum() / stretch_minutes), peak: points(peak) }
}
