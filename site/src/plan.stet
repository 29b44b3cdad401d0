// How a cave is written down. Every place is in centimeters from the top left.
import json { Json }

pub const width = 1440
pub const height = 900

// A turn in the cave's wall. An alcove is a round niche, which is hollowed out around its turn.
pub type Turn = corner(x: Int, y: Int) | alcove(x: Int, y: Int)

pub fn Turn.place(self) -> (Int, Int) {
  match self {
    :corner(x, y) | :alcove(x, y) => (x, y)
  }
}

// A patch of water with more or less mineral than the rest, which blends in at its edge.
pub data Patch { x: Int, y: Int, radius: Int, richness: Size }

pub data Plan {
  // The turns go clockwise around the water.
  wall: List<Turn>,
  boulders: List<List<(Int, Int)>> = [],
  lamp: (Int, Int),
  sling: (Int, Int),
  // The units of mineral in each pocket of water that no patch covers.
  richness: Size,
  patches: List<Patch> = [],
}

pub Plan is Json
