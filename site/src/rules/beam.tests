const extent = Extent { sprites: 2, frames: 3 }

test "a line checks each sprite, then draws each pixel, and then the next begins" {
  var beam = Beam { frame: 0, line: 5, stage: line_start }
  var stages = List<Stage>()
  while beam.line == 5 {
    stages.push(beam.stage)
    beam = beam.next_step(extent)
  }

  expect stages.size == 131 and stages[130] == :drawing(127)
  expect stages[..5] == [:searching(0), :searching(1), :searching(2), :drawing(0), :drawing(1)]
  expect beam == Beam { frame: 0, line: 6, stage: line_start }
}

test "the last line leads to the next frame, and the last frame to the first" {
  bottom = Beam { frame: 1, line: 79, stage: :drawing(9) }
  expect bottom.next_line(extent) == Beam { frame: 2, line: 0, stage: :drawing(9) }
  expect bottom.next_frame(extent).next_frame(extent) == Beam { ..bottom, frame: 0 }
}

test "a beam is brought back inside a scene that has shrunk" {
  beam = Beam { frame: 7, line: 5, stage: :searching(9) }
  expect beam.within(extent) == Beam { frame: 1, line: 5, stage: :searching(2) }
}
