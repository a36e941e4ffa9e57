// The first valleys, which were drawn by hand. They're in the order of their rows in levels.stet.
import ./atlas { Entry }
import ./land { Across, Down, Point, Ridge }
import ./valley { Valley, Village }

pub const entries: List<Entry> = [
  // Three Steeples
  Entry {
    hint: "Land your ring between the early noons and the late one, and it pulls both ways.",
    way: [585, 405, 225],
    valley: Valley {
      tower: at(500, 440),
      villages: [
        village("Alder", at(190, 310), 11, 40),
        village("Brook", at(320, 150), 12, 50),
        village("Cray", at(770, 230), 17, 0),
      ],
      ridges: range([at(530, 30), at(495, 160), at(515, 320)]),
    },
  },
  // The Long Meadow
  Entry {
    hint: "Your sound takes an hour to reach Amble, and three to reach Coldharbor. Ring early.",
    way: [585, 555, 1005],
    valley: Valley {
      tower: at(200, 440),
      villages: [
        village("Amble", at(200, 160), 16, 30),
        village("Barley", at(740, 410), 9, 0),
        village("Coldharbor", at(880, 220), 13, 50),
      ],
      ridges: range([at(470, 30), at(430, 150), at(470, 315)]),
    },
  },
  // Three Dales
  Entry {
    hint: "Six keepers tug at each other all day. Let the gossip do some of your work.",
    way: [705, 480, 735, 780],
    valley: Valley {
      tower: at(500, 315),
      villages: [
        village("Askrigg", at(130, 190), 7, 0),
        village("Beck", at(320, 120), 8, 20),
        village("Clint", at(680, 120), 15, 50),
        village("Dent", at(870, 190), 17, 0),
        village("Eller", at(390, 480), 11, 40),
        village("Foss", at(620, 480), 12, 40),
      ],
      ridges: range([at(500, 30), at(500, 215)])
        + range([at(425, 320), at(250, 350), at(50, 440)])
        + range([at(570, 325), at(750, 350), at(950, 440)]),
    },
  },
  // In the Lee
  Entry {
    hint: "Ashcombe never hears you. Move Bramble, and Bramble's bell will pass it on.",
    way: [810, 990, 1005, 885],
    valley: Valley {
      tower: at(520, 470),
      villages: [
        village("Ashcombe", at(140, 140), 15, 50),
        village("Bramble", at(130, 380), 14, 50),
        village("Clover", at(730, 130), 8, 30),
        village("Dimity", at(870, 260), 10, 30),
      ],
      ridges: range([at(340, 30), at(300, 150), at(255, 295)])
        + range([at(560, 30), at(520, 170), at(530, 350)]),
    },
  },
  // All Hours
  Entry {
    hint: "It's always noon somewhere here. Choose a side of the day, and gather them on it.",
    way: [1290, 1260, 1215, 1050, 1095],
    valley: Valley {
      tower: at(510, 340),
      villages: [
        village("Aubade", at(150, 150), 8, 50),
        village("Bedlam", at(500, 110), 22, 20),
        village("Candle", at(850, 150), 13, 40),
        village("Dormer", at(790, 460), 3, 20),
        village("Evensong", at(200, 450), 17, 40),
      ],
      ridges: range([at(300, 30), at(355, 195)])
        + range([at(690, 30), at(645, 190)])
        + range([at(505, 420), at(490, 555)])
        + range([at(20, 310), at(250, 310)])
        + range([at(740, 320), at(980, 300)]),
    },
  },
  // The Night Bell
  Entry {
    hint: "Gather them close, and then ring so late that only the near two hear it by midnight.",
    way: [915, 1170, 1305, 1350],
    valley: Valley {
      tower: at(250, 450),
      villages: [
        village("Anvil", at(110, 220), 11, 0),
        village("Byre", at(290, 130), 10, 10),
        village("Curfew", at(760, 190), 14, 0),
        village("Dusk End", at(890, 380), 16, 40),
      ],
      ridges: range([at(480, 30), at(450, 150), at(500, 265)]),
    },
  },
  // Seven Bells
  Entry {
    hint: "Two villages are out of earshot, and no two noons agree. Use all you know.",
    way: [780, 570, 570, 600],
    valley: Valley {
      tower: at(510, 320),
      villages: [
        village("Abbey", at(120, 170), 9, 30),
        village("Bow", at(130, 390), 17, 20),
        village("Clement", at(410, 110), 5, 10),
        village("Dunstan", at(600, 120), 11, 20),
        village("Elm", at(880, 170), 11, 50),
        village("Fleet", at(870, 390), 7, 20),
        village("Giles", at(490, 490), 13, 20),
      ],
      ridges: range([at(270, 30), at(250, 150), at(325, 320)])
        + range([at(740, 30), at(750, 150), at(685, 320)])
        + range([at(630, 360), at(690, 545)])
        + range([at(380, 360), at(260, 545)]),
    },
  },
]

fn at(x: Across, y: Down) -> Point { Point { x, y } }

fn village(name: Str, place: Point, hour: Int, minute: Int) -> Village {
  Village { name, place, first_noon: hour * 60 + minute }
}

// A line of ridges that runs through these points.
fn range(points: [Point]) -> List<Ridge> {
  List.filled_by(points.size - 1, i => Ridge { from: points[i], to: points[i + 1] })
}
