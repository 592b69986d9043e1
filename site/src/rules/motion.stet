// How a moving sprite goes from its home to its far end and back.
import json { Json }
import ./console { Column, Line }

// How many frames it takes to go there and back.
pub type Trip = Int where it == 8 or it == 16 or it == 32

pub const trips: List<Trip> = [8, 16, 32]

// x and y are the sprite's top left corner at the far end.
pub data SpritePath { trip: Trip, x: Column, y: Line }

pub SpritePath is Json

// The two ends of a path.
pub type End = home | far

// How many frames the sprite is from home, on its way out or back. Frames are numbered from 0.
pub fn frames_from_home(trip: Trip, frame: Size) -> Int {
  claim 0 <= result <= trip / 2
  claim result == if frame % trip <= trip / 2 { frame % trip } else { trip - frame % trip }

  min(frame % trip, trip - frame % trip)
}

// Where the sprite is in a frame, either across or down.
pub fn along(home: Column, far: Column, trip: Trip, frame: Size) -> Int {
  claim min(home, far) <= result <= max(home, far)
  claim if frame % trip == 0 { result == home }
  claim if frame % trip == trip / 2 { result == far }

  // It has gone its share of the distance, less any part of a pixel.
  spec share = (far - home).abs() * frames_from_home(trip, frame)
  claim (result - home).abs() * (trip / 2) <= share < ((result - home).abs() + 1) * (trip / 2)

  home + (far - home) * frames_from_home(trip, frame) / (trip / 2)
}
