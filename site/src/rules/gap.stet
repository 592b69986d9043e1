// How long a row stays missing. `lost` says whether it's lost in each frame of a cycle.

// Whether it's lost in `length` frames running from `start`, going round the end of the cycle.
spec fn is_gap(lost: [Bool], start: Int, length: Int) -> Bool {
  require lost.size > 0, start >= 0

  every at in start..start + length { lost[at % lost.size] }
}

pub spec fn has_gap(lost: [Bool], length: Int) -> Bool {
  any start in 0..lost.size { is_gap(lost, start, length) }
}

// This is the whole cycle if the row is never drawn.
pub fn longest_gap(lost: [Bool]) -> Int {
  require lost.size > 0
  claim 0 <= result <= lost.size
  claim every length in 0..=lost.size { has_gap(lost, length) == (length <= result) }
  claim (result == lost.size) == every is_lost in lost { is_lost }

  // Going round twice finds a gap that crosses the end.
  var longest = 0, running = 0
  spec var found_at = 0
  for at in 0..2 * lost.size {
    invariant 0 <= running <= longest and running <= at and is_gap(lost, at - running, running)
    invariant running == at or not lost[(at - running - 1) % lost.size]

    // The longest so far starts at `found_at`, and none is longer.
    invariant 0 <= found_at <= at - longest and is_gap(lost, found_at, longest)
    invariant every start in 0..at - longest { not is_gap(lost, start, longest + 1) }

    running = if lost[at % lost.size] { running + 1 } else { 0 }
    if running > longest {
      longest = running
      spec found_at = at + 1 - running
    }
  }

  prove is_gap(lost, found_at % lost.size, min(longest, lost.size))

  min(longest, lost.size)
}

fn gap_in(frames: Str) -> Int { longest_gap(frames.bytes.map(frame => frame == 'x')) }

test gap_in {
  "."       => 0
  "x"       => 1
  "xxx"     => 3
  "x.x.x."  => 1
  ".xx.x"   => 2
  "xx.xx.x" => 3
  "xxx.xxx" => 6
}
