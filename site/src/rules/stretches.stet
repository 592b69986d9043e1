// The stretches of a cycle that are shown together. Frames are numbered from 0.

pub const page_size = 16

// The frames that the thumbnails and the bars show while this one is the present frame.
pub fn page_of(frame: Size, cycle: Size) -> List<Int> {
  require frame < cycle
  claim result.has(frame)
  claim result == range_list(frame / 16 * 16, min(frame / 16 * 16 + 16, cycle))

  first = frame - frame % page_size
  List.filled_by(min(page_size, cycle - first), offset => first + offset)
}

expect page_of(0, 1) == [0]
expect page_of(15, 24) == List.filled_by(16, number => number)
expect page_of(16, 24) == [16, 17, 18, 19, 20, 21, 22, 23]
