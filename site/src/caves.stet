// The caves, in the order that they're played.
import ./aim { Aim }
import ./plan { Patch, Plan }

pub data Level {
  // The saved scores of the eight are kept under their names.
  key name: Text,
  tip: Text,
  plan: Plan,
  // Shots that light every alcove, from tools/solve.stet or a cave's maker. They set the par, and
  // are given as hints. They're as played, and a draft has none.
  solution: List<Aim>,
}

pub fn Level.is_draft(self) -> Bool { @solution.is_empty() }
pub fn Level.par(self) -> Int { @solution.size }

// The next shot of the solution, or else how many seeds have to be taken back to rejoin it.
pub type Hint = shoot(Aim) | take_back(seeds: Int)

pub fn Level.hint(self, shots: [Aim]) -> Hint {
  require not @is_draft()

  // From empty, the hints are the solution's shots in turn.
  claim if shots.size < @solution.size and shots == @solution[..shots.size] {
    result == :shoot(@solution[shots.size])
  }

  var followed = 0
  while followed < min(shots.size, @par() - 1) and shots[followed] == @solution[followed] {
    followed += 1
  }

  if followed == shots.size {
    :shoot(@solution[followed])
  } else {
    :take_back(shots.size - followed)
  }
}

pub const levels: List<Level> = [
  Level {
    name: "First Light",
    tip: "A beam grows back the way its seed came in. Land one in the alcove, pointing at the lamp.",
    plan: Plan {
      wall: [
        :corner(110, 420), :corner(190, 250), :corner(370, 150), :corner(560, 130),
        :corner(640, 200), :corner(720, 120), :corner(960, 140), :corner(1130, 250),
        :alcove(1270, 470), :corner(1140, 660), :corner(960, 760), :corner(760, 730),
        :corner(560, 800), :corner(320, 760), :corner(150, 620),
      ],
      lamp: (900, 400),
      sling: (330, 560),
      richness: 170,
    },
    solution: [Aim { notch: 20, power: 56 }],
  },
  Level {
    name: "The Two Chapels",
    tip: "Beams that touch share the glow, so a branch can light a second alcove.",
    plan: Plan {
      wall: [
        :corner(80, 480), :corner(130, 300), :corner(290, 190), :corner(480, 170),
        :corner(560, 270), :corner(640, 130), :corner(900, 110), :alcove(1170, 150),
        :corner(1190, 340), :corner(1330, 450), :corner(1210, 560), :alcove(1200, 760),
        :corner(950, 790), :corner(800, 720), :corner(620, 810), :corner(340, 780),
        :corner(150, 670),
      ],
      lamp: (700, 450),
      sling: (260, 480),
      richness: 170,
    },
    solution: [Aim { notch: 608, power: 96 }, Aim { notch: 0, power: 44 }],
  },
  Level {
    name: "Bank Shot",
    tip: "A fast seed rebounds. Use the walls to get one behind the pillar.",
    plan: Plan {
      wall: [
        :corner(90, 520), :corner(130, 280), :corner(300, 130), :corner(640, 90),
        :corner(1000, 110), :alcove(1250, 250), :corner(1260, 440), :corner(1300, 590),
        :alcove(1110, 760), :corner(920, 760), :corner(760, 810), :corner(660, 690),
        :corner(630, 500), :corner(575, 400), :corner(520, 520), :corner(480, 710),
        :corner(380, 790), :corner(190, 730),
      ],
      lamp: (880, 450),
      sling: (340, 470),
      richness: 170,
    },
    solution: [Aim { notch: 216, power: 76 }, Aim { notch: 36, power: 72 }],
  },
  Level {
    name: "Thin Water",
    tip: "Beams feed on the green mineral. In black water they starve, so go round it.",
    plan: Plan {
      wall: [
        :corner(80, 430), :corner(150, 210), :corner(380, 100), :corner(600, 140), :corner(760, 80),
        :corner(1060, 110), :corner(1260, 220), :alcove(1310, 450), :corner(1250, 680),
        :corner(1050, 800), :corner(820, 780), :corner(640, 830), :corner(360, 790),
        :corner(150, 660),
      ],
      lamp: (400, 420),
      sling: (760, 470),
      richness: 170,
      patches: [Patch { x: 830, y: 450, radius: 290, richness: 0 }],
    },
    solution: [Aim { notch: 48, power: 80 }, Aim { notch: 164, power: 52 }],
  },
  Level {
    name: "The Queen's Eye",
    tip: "The lamp is behind the island. Build a way round.",
    plan: Plan {
      wall: [
        :corner(70, 450), :corner(170, 260), :alcove(380, 130), :corner(580, 110), :corner(760, 70),
        :corner(1030, 120), :corner(1250, 260), :corner(1370, 450), :corner(1260, 640),
        :corner(1040, 780), :corner(780, 830), :corner(590, 790), :alcove(380, 770),
        :corner(180, 640),
      ],
      boulders: [
        [(590, 450), (650, 350), (770, 320), (880, 380), (900, 500), (800, 580), (660, 560)],
      ],
      lamp: (1120, 450),
      sling: (300, 450),
      richness: 170,
    },
    solution: [
      Aim { notch: 656, power: 68 },
      Aim { notch: 352, power: 76 },
      Aim { notch: 120, power: 12 },
    ],
  },
  Level {
    name: "Lean Years",
    tip: "There's little mineral here, and old beams go on eating it. Aim for the rich pools.",
    plan: Plan {
      wall: [
        :corner(110, 470), :alcove(160, 230), :corner(360, 170), :corner(560, 90),
        :corner(720, 150), :corner(900, 90), :corner(1090, 170), :alcove(1290, 250),
        :corner(1310, 470), :corner(1240, 660), :alcove(1010, 770), :corner(810, 770),
        :corner(620, 830), :corner(380, 780), :corner(190, 670),
      ],
      boulders: [[(420, 560), (480, 500), (560, 530), (550, 620), (460, 630)]],
      lamp: (720, 430),
      sling: (700, 620),
      richness: 55,
      patches: [
        Patch { x: 420, y: 310, radius: 220, richness: 170 },
        Patch { x: 1020, y: 340, radius: 220, richness: 170 },
      ],
    },
    solution: [
      Aim { notch: 280, power: 52 },
      Aim { notch: 40, power: 72 },
      Aim { notch: 664, power: 64 },
    ],
  },
  Level {
    name: "Cave of Swords",
    tip: "Every beam is a wall for later seeds. Think about which alcove to reach first.",
    plan: Plan {
      wall: [
        :corner(140, 400), :alcove(170, 180), :corner(380, 130), :corner(470, 300),
        :corner(540, 110), :corner(860, 90), :corner(950, 320), :corner(1030, 120),
        :alcove(1270, 190), :corner(1300, 420), :corner(1340, 600), :corner(1190, 780),
        :corner(1000, 800), :corner(900, 650), :corner(830, 790), :alcove(640, 790),
        :corner(440, 740), :corner(220, 760), :corner(90, 590),
      ],
      lamp: (700, 380),
      sling: (760, 600),
      richness: 170,
    },
    solution: [
      Aim { notch: 80, power: 48 },
      Aim { notch: 192, power: 20 },
      Aim { notch: 404, power: 60 },
      Aim { notch: 212, power: 12 },
    ],
  },
  Level {
    name: "Hall of Giants",
    tip: "Four alcoves, and all that you've learned.",
    plan: Plan {
      wall: [
        :corner(120, 360), :alcove(150, 150), :corner(370, 100), :corner(560, 70),
        :corner(640, 190), :corner(720, 60), :corner(1040, 90), :alcove(1290, 150),
        :corner(1310, 350), :corner(1380, 460), :corner(1310, 570), :alcove(1280, 770),
        :corner(1050, 810), :corner(860, 840), :corner(780, 720), :corner(690, 840),
        :corner(380, 810), :alcove(160, 760), :corner(130, 560), :corner(60, 460),
      ],
      boulders: [
        [(350, 440), (410, 380), (490, 420), (480, 500), (390, 510)],
        [(970, 430), (1050, 390), (1110, 460), (1060, 530), (980, 510)],
      ],
      lamp: (730, 500),
      sling: (730, 300),
      richness: 160,
      patches: [
        Patch { x: 250, y: 460, radius: 150, richness: 0 },
        Patch { x: 1230, y: 460, radius: 140, richness: 0 },
      ],
    },
    solution: [
      Aim { notch: 644, power: 72 },
      Aim { notch: 568, power: 12 },
      Aim { notch: 372, power: 84 },
      Aim { notch: 44, power: 60 },
      Aim { notch: 348, power: 72 },
      Aim { notch: 0, power: 12 },
    ],
  },
]
