// How a cave is written down. Every place is in centimeters from the top left.
//
// Growth isn't the same to the left as to the right, so a mirror image is played as its original,
// and shown in a mirror. Its places and aims are therefore either *as shown*, which is how the
// player sees them, or *as played*, which is how the rules take them. A plan's places are as shown.
// Shots are as played, wherever they're kept. In any other cave, the two are the same.
import bytes { Bytes }
import json { Json }

pub const width = 1440
pub const height = 900

// A turn in the cave's wall. An alcove is a round niche, which is hollowed out around its turn.
pub type Turn = corner(x: Int, y: Int) | alcove(x: Int, y: Int)

pub fn Turn.place(self) -> (Int, Int) {
  match self {
    :corner(x, y) | :alcove(x, y) => (x, y)
  }
}

fn Turn.mirrored(self) -> Turn {
  match self {
    :corner(x, y) => :corner(width - x, y)
    :alcove(x, y) => :alcove(width - x, y)
  }
}

// A patch of water with more or less mineral than the rest, which blends in at its edge.
pub data Patch { x: Int, y: Int, radius: Int, richness: Size }

pub data Plan {
  // The turns go clockwise around the water.
  wall: List<Turn>,
  boulders: List<List<(Int, Int)>> = [],
  lamp: (Int, Int),
  sling: (Int, Int),
  // The units of mineral in each pocket of water that no patch covers.
  richness: Size,
  patches: List<Patch> = [],
  is_mirrored: Bool = false,
}

pub Plan is Json

// A link marks a mirror image by itself, so that every other cave's link stays as it was.
pub Plan is Bytes { skip is_mirrored }

// Left and right change places. The wall is reversed, so that it still goes clockwise.
pub fn Plan.mirrored(self) -> Plan {
  claim are_opposite(result.lamp, @lamp) and are_opposite(result.sling, @sling)
  claim result.wall.size == @wall.size and every i, turn in result.wall {
    are_opposite(turn.place(), @wall[@wall.size - 1 - i].place())
      and (turn is :alcove(_, _)) == (@wall[@wall.size - 1 - i] is :alcove(_, _))
  }

  claim result.boulders.size == @boulders.size and every i, corners in result.boulders {
    corners.size == @boulders[i].size
      and every j, corner in corners { are_opposite(corner, @boulders[i][j]) }
  }

  claim result.richness == @richness and result.patches.size == @patches.size
  claim every i, patch in result.patches {
    patch.x + @patches[i].x == 1440 and Patch { ..patch, x: @patches[i].x } == @patches[i]
  }

  Plan {
    wall: @wall.reversed().map(turn => turn.mirrored()),
    boulders: @boulders.map(corners => corners.map(across)),
    lamp: across(@lamp),
    sling: across(@sling),
    richness: @richness,
    patches: @patches.map(patch => Patch { ..patch, x: width - patch.x }),
    is_mirrored: not @is_mirrored,
  }
}

spec fn are_opposite(one: (Int, Int), other: (Int, Int)) -> Bool {
  one.0 + other.0 == 1440 and one.1 == other.1
}

pub proof fn mirroring_twice_undoes_it(plan: Plan) {
  claim identical(plan.mirrored().mirrored(), plan)
}

fn across(place: (Int, Int)) -> (Int, Int) { (width - place.0, place.1) }

pub fn Plan.as_played(self) -> Plan {
  if @is_mirrored { @mirrored() } else { self }
}

pub proof fn mirror_image_is_played_alike(plan: Plan) {
  claim identical(plan.mirrored().as_played(), plan.as_played())
}
