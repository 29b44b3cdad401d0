// How a cave is written down. Every place is in centimeters from the top left.
import bytes { Bytes }
import json { Json }

pub const width = 1440
pub const height = 900

// A turn in the cave's wall. An alcove is a round niche, which is hollowed out around its turn.
pub type Turn = corner(x: Int, y: Int) | alcove(x: Int, y: Int)

pub fn Turn.place(self) -> (Int, Int) {
  match self {
    :corner(x, y) | :alcove(x, y) => (x, y)
  }
}

fn Turn.mirrored(self) -> Turn {
  match self {
    :corner(x, y) => :corner(width - x, y)
    :alcove(x, y) => :alcove(width - x, y)
  }
}

// A patch of water with more or less mineral than the rest, which blends in at its edge.
pub data Patch { x: Int, y: Int, radius: Int, richness: Size }

pub data Plan {
  // The turns go clockwise around the water.
  wall: List<Turn>,
  boulders: List<List<(Int, Int)>> = [],
  lamp: (Int, Int),
  sling: (Int, Int),
  // The units of mineral in each pocket of water that no patch covers.
  richness: Size,
  patches: List<Patch> = [],
  // Growth isn't the same to the left as to the right, so a mirror image is played as its original,
  // and shown in a mirror. The places above are as they're shown, but shots are as they're played.
  is_mirrored: Bool = false,
}

pub Plan is Json

// A link marks a mirror image by itself, so that every other cave's link stays as it was.
pub Plan is Bytes { skip is_mirrored }

// Left and right change places. The wall is reversed, so that it still goes clockwise.
pub fn Plan.mirrored(self) -> Plan {
  Plan {
    wall: @wall.reversed().map(turn => turn.mirrored()),
    boulders: @boulders.map(corners => corners.map(across)),
    lamp: across(@lamp),
    sling: across(@sling),
    richness: @richness,
    patches: @patches.map(patch => Patch { ..patch, x: width - patch.x }),
    is_mirrored: not @is_mirrored,
  }
}

fn across(place: (Int, Int)) -> (Int, Int) { (width - place.0, place.1) }

pub fn Plan.as_played(self) -> Plan {
  if @is_mirrored { @mirrored() } else { self }
}
