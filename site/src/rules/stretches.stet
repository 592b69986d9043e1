// The stretches of a cycle that are shown together. Frames are numbered from 0.

const page_size = 16

// The frames that the thumbnails and the bars show while this one is the present frame.
pub fn page_of(frame: Size, cycle: Size) -> List<Int> {
  require frame < cycle
  claim result.has(frame)
  claim result == range_list(frame / 16 * 16, min(frame / 16 * 16 + 16, cycle))

  first = frame - frame % page_size
  List.filled_by(min(page_size, cycle - first), offset => first + offset)
}

expect page_of(0, 1) == [0]
expect page_of(15, 24) == List.filled_by(16, number => number)
expect page_of(16, 24) == [16, 17, 18, 19, 20, 21, 22, 23]

// All the pages of a cycle, in order.
pub fn pages_of(cycle: Size) -> List<List<Int>> {
  claim result.size == cycle.ceil_div(16)
  claim every frame in 0..cycle { result[frame / 16] == page_of(frame, cycle) }

  List.filled_by(cycle.ceil_div(page_size), at => page_of(at * page_size, cycle))
}

expect pages_of(16) == [page_of(0, 16)]
expect pages_of(17) == [page_of(0, 17), [16]]

// This frame and those just before it, going round the cycle, with the earliest first.
pub fn ending_at(frame: Size, count: Size, cycle: Size) -> List<Int> {
  require frame < cycle, 1 <= count <= cycle
  claim result.size == count and result[count - 1] == frame
  claim every number in result { 0 <= number < cycle }
  claim every at in 1..count {
    result[at] == if result[at - 1] == cycle - 1 { 0 } else { result[at - 1] + 1 }
  }

  first = frame - count + 1
  List.filled_by(count, at => if first + at < 0 { first + at + cycle } else { first + at })
}

expect ending_at(2, 9, 144) == [138, 139, 140, 141, 142, 143, 0, 1, 2]
expect ending_at(5, 1, 8) == [5]
