// The bags, in the order that they're played.
import ./puzzle { Puzzle }
import ./tugs { Tug }

pub const puzzles: List<Puzzle> = [
  Puzzle {
    name: "Midnight Snack",
    tip: "Drag a ring to slide its opening under the marshmallows. Get them all out, and keep the noisy pot in.",
    pattern: [:zipped(2, 17, [(-222, 200), (-90, 320), (90, 320), (222, 200)]), :hem(2, 10, -6, 6)],
    contents: [
      (:pot, -80, 235), (:marshmallow, -10, 290), (:marshmallow, 30, 290), (:marshmallow, 70, 280),
      (:marshmallow, 10, 250), (:marshmallow, -70, 500),
    ],
    route: [Tug(0, 8), Tug(1, 1)],
  },
  Puzzle {
    name: "Mind the Kettle",
    tip: "These openings are long enough for the kettle. If it falls out of the bag, the camper wakes.",
    pattern: [
      :zipped(3, 17, [(-228, 230), (-130, 345), (0, 290), (130, 345), (228, 230)]),
      :stitched([(0, 50), (0, 300)]),
      :hem(4, 12, -8, 8),
    ],
    contents: [
      (:pot, -90, 260), (:marshmallow, -160, 265), (:marshmallow, -180, 225), (:kettle, 70, 270),
      (:marshmallow, 125, 290), (:marshmallow, 122, 248),
    ],
    route: [Tug(1, 0), Tug(0, 13), Tug(0, 4)],
  },
  Puzzle {
    name: "Half and Half",
    tip: "That opening would let anything out. But a seam across it leaves two narrow gaps.",
    pattern: [
      :stitched([(0, 50), (0, 525)]),
      :stitched([(-225, 220), (-120, 300), (-15, 250)]),
      :stitched([(225, 220), (120, 300), (15, 250)]),
      :hem(4, 0, -11, 11),
    ],
    contents: [
      (:kettle, -90, 490), (:marshmallow, -25, 510), (:marshmallow, -25, 470), (:pot, 105, 475),
      (:marshmallow, 25, 510), (:marshmallow, 25, 470), (:pot, -110, 220), (:kettle, 110, 240),
    ],
    route: [Tug(0, 9)],
  },
  Puzzle {
    name: "Ballast",
    tip: "The bag leans toward its heavier side. A melon lands softly, so you can drop it to swing the bag.",
    pattern: [
      :zipped(2, 2, [(-225, 340), (-50, 340)]),
      :stitched([(-50, 340), (225, 340)]),
      :stitched([(0, 355), (0, 525)]),
      :stitched([(-225, 190), (-120, 265), (-30, 215), (-25, 50)]),
      :hem(4, 0, -11, 7),
    ],
    contents: [
      (:marshmallow, 210, 315), (:marshmallow, 170, 315), (:marshmallow, 130, 315),
      (:marshmallow, 90, 315), (:melon, 100, 470), (:pot, -100, 185),
    ],
    route: [Tug(1, 13), Tug(1, 5)],
  },
  Puzzle {
    name: "Switchback",
    tip: "Line the openings up first, and one tug can send a marshmallow all the way down.",
    pattern: [
      :zipped(3, 8, [(-225, 190), (228, 300)]),
      :zipped(3, 1, [(228, 325), (-225, 425)]),
      :hem(4, 5, -6, 6),
    ],
    contents: [
      (:kettle, -30, 195), (:marshmallow, -25, 125), (:marshmallow, 150, 145),
      (:marshmallow, 110, 130), (:pot, -185, 300), (:apple, -50, 285), (:marshmallow, -20, 510),
    ],
    route: [Tug(2, 1), Tug(1, 8), Tug(0, 15)],
  },
  Puzzle {
    name: "Seesaw",
    tip: "A gap beside the pot is safe while the bag leans away from it. Think before you drop that melon.",
    pattern: [
      :zipped(3, 0, [(-225, 320), (225, 320)]),
      :stitched([(0, 335), (0, 525)]),
      :hem(4, 5, -7, 7),
    ],
    contents: [
      (:marshmallow, -60, 260), (:marshmallow, -175, 265), (:marshmallow, -125, 220),
      (:melon, 45, 440), (:pot, -80, 405),
    ],
    route: [Tug(1, 0), Tug(0, 14), Tug(1, 9)],
  },
  Puzzle {
    name: "Tight Squeeze",
    tip: "An opening needn't lie squarely under things. Sometimes its very edge is enough.",
    pattern: [
      :stitched([(0, 50), (0, 525)]),
      :zipped(2, 0, [(-225, 250), (-120, 340), (0, 300), (120, 340), (225, 250)]),
      :hem(4, 11, -8, 8),
    ],
    contents: [
      (:pot, -110, 400), (:marshmallow, -45, 495), (:marshmallow, -160, 445), (:kettle, 75, 480),
      (:marshmallow, -80, 295), (:marshmallow, -65, 200), (:marshmallow, -45, 270),
      (:apple, 135, 165),
    ],
    route: [Tug(0, 5), Tug(1, 5), Tug(1, 0)],
  },
  Puzzle {
    name: "Inside Pocket",
    tip: "A pot will plug a gap that it can't pass. And leave the tin cup be: it fits wherever a marshmallow does.",
    pattern: [
      :zipped(3, 18, [(-130, 90), (-150, 320), (150, 320), (130, 90)]),
      :zipped(3, 7, [(-228, 380), (0, 420), (228, 380)]),
      :stitched([(0, 335), (0, 400)]),
      :hem(3, 6, -6, 6),
    ],
    contents: [
      (:pot, -25, 270), (:marshmallow, -40, 160), (:marshmallow, 60, 290), (:kettle, -195, 290),
      (:marshmallow, -155, 365), (:cup, 170, 360), (:apple, -30, 465),
    ],
    route: [Tug(2, 1), Tug(0, 8), Tug(0, 10), Tug(1, 1)],
  },
  Puzzle {
    name: "Crossroads",
    tip: "Where two zippers cross there are four pockets, and each opening has several to serve.",
    pattern: [
      :zipped(3, 11, [(-222, 175), (222, 425)]),
      :zipped(2, 14, [(222, 175), (-222, 425)]),
      :hem(3, 5, -7, 7),
    ],
    contents: [
      (:pot, -35, 215), (:marshmallow, -75, 145), (:marshmallow, -20, 150), (:kettle, -200, 280),
      (:marshmallow, -180, 235), (:marshmallow, 170, 260), (:cup, 200, 370),
      (:marshmallow, 160, 300), (:apple, -40, 470),
    ],
    route: [Tug(0, 16), Tug(1, 16), Tug(0, 5), Tug(2, 2)],
  },
  Puzzle {
    name: "Fishhook",
    tip: "Whatever lies downhill of an opening stays where it is. Whatever lies uphill rolls in.",
    pattern: [
      :zipped(2, 14, [(-40, 60), (-60, 250), (60, 290), (228, 220)]),
      :zipped(3, 0, [(-228, 280), (-120, 410), (60, 410), (228, 370)]),
      :stitched([(30, 285), (30, 400)]),
      :hem(3, 3, -7, 7),
    ],
    contents: [
      (:melon, 115, 130), (:marshmallow, -15, 110), (:marshmallow, 65, 175),
      (:marshmallow, 30, 140), (:marshmallow, -120, 290), (:cup, -50, 290),
      (:marshmallow, -95, 210), (:kettle, 135, 300),
    ],
    route: [Tug(1, 8), Tug(1, 17), Tug(0, 13), Tug(2, 10)],
  },
  Puzzle {
    name: "Rolling Hills",
    tip: "The tin cup is hiding among the marshmallows. A good tumble might change their order.",
    pattern: [
      :zipped(3, 15, [(-225, 210), (-110, 290), (90, 200), (228, 270)]),
      :zipped(3, 8, [(-228, 400), (-90, 350), (100, 430), (228, 360)]),
      :zipped(2, 2, [(0, 50), (0, 230)]),
      :hem(4, 6, -7, 7),
    ],
    contents: [
      (:marshmallow, -70, 115), (:marshmallow, -190, 165), (:cup, -95, 220),
      (:marshmallow, -95, 170), (:kettle, 185, 145), (:marshmallow, 50, 135),
      (:marshmallow, 55, 190), (:melon, 45, 295),
    ],
    route: [Tug(1, 14), Tug(1, 11), Tug(0, 5), Tug(0, 10)],
  },
  Puzzle {
    name: "Side Door",
    tip: "An upright zipper is a door. Things roll through it toward the bag's heavier side.",
    pattern: [
      :zipped(4, 14, [(0, 50), (0, 525)]),
      :zipped(2, 13, [(-225, 230), (0, 320), (225, 230)]),
      :hem(3, 7, -8, 8),
    ],
    contents: [
      (:pot, -105, 195), (:marshmallow, -185, 130), (:marshmallow, -30, 195),
      (:marshmallow, -100, 135), (:marshmallow, 180, 170), (:marshmallow, 30, 190),
      (:cup, 120, 185), (:marshmallow, 50, 110), (:kettle, -50, 495), (:apple, 50, 395),
    ],
    route: [Tug(2, 0), Tug(1, 5), Tug(0, 7), Tug(1, 3), Tug(2, 12)],
  },
  Puzzle {
    name: "Starfish",
    tip: "Noisy things may fall as far as they like, so long as they stay inside the bag.",
    pattern: [
      :zipped(2, 7, [(-205, 125), (222, 425)]),
      :zipped(4, 11, [(205, 125), (-222, 425)]),
      :zipped(2, 1, [(0, 290), (0, 525)]),
      :hem(3, 12, -8, 8),
    ],
    contents: [
      (:kettle, 25, 95), (:marshmallow, -45, 105), (:marshmallow, 30, 185), (:pot, -195, 230),
      (:marshmallow, -75, 265), (:marshmallow, -135, 225), (:marshmallow, 150, 245),
      (:cup, 125, 210), (:marshmallow, 130, 295), (:apple, -80, 385), (:cup, 90, 455),
    ],
    route: [Tug(0, 16), Tug(0, 18), Tug(1, 7), Tug(1, 14), Tug(3, 3)],
  },
  Puzzle {
    name: "Patchwork",
    tip: "Six pockets, and only one way out. Gather everything before you open it.",
    pattern: [
      :zipped(3, 8, [(-225, 250), (228, 215)]),
      :zipped(3, 5, [(-228, 365), (228, 405)]),
      :zipped(4, 14, [(50, 65), (-50, 520)]),
      :hem(4, 2, -8, 7),
    ],
    contents: [
      (:pot, -55, 140), (:marshmallow, -115, 110), (:marshmallow, -115, 190),
      (:marshmallow, 125, 175), (:marshmallow, 125, 100), (:apple, -185, 320),
      (:marshmallow, 100, 320), (:cup, 150, 315), (:marshmallow, 190, 380), (:kettle, 20, 460),
    ],
    route: [Tug(2, 5), Tug(1, 9), Tug(0, 0), Tug(1, 1), Tug(3, 8)],
  },
  Puzzle {
    name: "The Braid",
    tip: "The pot is near the middle. A short roll would carry its weight to the other side.",
    pattern: [
      :zipped(3, 2, [(-225, 190), (-100, 200), (80, 370), (228, 340)]),
      :zipped(3, 13, [(-228, 330), (-90, 380), (80, 210), (228, 220)]),
      :zipped(2, 6, [(-60, 360), (-20, 440), (60, 520)]),
      :hem(3, 9, -8, 8),
    ],
    contents: [
      (:pot, 30, 140), (:marshmallow, -90, 120), (:marshmallow, -40, 130), (:marshmallow, 90, 200),
      (:kettle, -80, 275), (:marshmallow, -195, 255), (:marshmallow, 110, 315), (:cup, 170, 265),
      (:marshmallow, 70, 275), (:apple, -65, 435),
    ],
    route: [Tug(1, 9), Tug(3, 1), Tug(0, 11), Tug(1, 4)],
  },
  Puzzle {
    name: "Raccoon-Proof",
    tip: "That's what the label says. The camper even packed extra marshmallows.",
    pattern: [
      :zipped(2, 15, [(-110, 85), (-130, 280), (60, 300), (228, 250)]),
      :zipped(4, 1, [(90, 75), (70, 330), (-60, 420), (-228, 370)]),
      :zipped(2, 5, [(40, 355), (130, 410), (228, 390)]),
      :hem(4, 11, -8, 8),
    ],
    contents: [
      (:pot, -60, 120), (:marshmallow, 25, 250), (:marshmallow, -75, 195), (:cup, 105, 225),
      (:marshmallow, -150, 350), (:cup, -160, 245), (:marshmallow, -110, 365), (:kettle, 190, 315),
      (:marshmallow, 135, 315), (:marshmallow, 115, 350), (:marshmallow, 90, 310),
      (:marshmallow, -65, 425), (:marshmallow, -55, 510),
    ],
    route: [Tug(0, 9), Tug(1, 7), Tug(1, 16), Tug(3, 2), Tug(2, 1)],
  },
]
