// Caves that are simple enough to work out answers for by hand.
import ./plan { Plan }

// A room from (100, 100) to (1300, 800), with an alcove in the middle of its right wall and a
// square boulder near its top.
pub fn room(richness: Size = 400) -> Plan {
  Plan {
    wall: [
      :corner(100, 100),
      :corner(1300, 100),
      :alcove(1300, 450),
      :corner(1300, 800),
      :corner(100, 800),
    ],
    boulders: [[(600, 160), (680, 160), (680, 240), (600, 240)]],
    lamp: (700, 450),
    sling: (300, 300),
    richness,
  }
}
