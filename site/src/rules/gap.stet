// How long a row stays missing. `lost` says whether it's lost in each frame of a cycle.

// Whether it's lost in `length` frames running from `start`, going round the end of the cycle.
pub spec fn is_gap(lost: [Bool], start: Int, length: Int) -> Bool {
  require lost.size > 0, start >= 0

  every at in start..start + length { lost[at % lost.size] }
}

// This is the whole cycle if the row is never drawn.
pub fn longest_gap(lost: [Bool]) -> Int {
  require lost.size > 0
  claim 0 <= result <= lost.size
  claim any start in 0..lost.size { is_gap(lost, start, result) }
  claim every start in 0..lost.size { result == lost.size or not is_gap(lost, start, result + 1) }

  // Going round twice finds a gap that crosses the end.
  var longest = 0, running = 0
  for at in 0..2 * lost.size {
    running = if lost[at % lost.size] { running + 1 } else { 0 }
    longest = max(longest, running)
  }

  min(longest, lost.size)
}

fn gap_in(frames: Str) -> Int { longest_gap(frames.bytes.map(frame => frame == 'x')) }

test gap_in {
  "."       => 0
  "x"       => 1
  "xxx"     => 3
  "x.x.x."  => 1
  ".xx.x"   => 2
  "xx.xx.x" => 3
  "xxx.xxx" => 6
}
