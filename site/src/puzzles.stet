// The bags, in the order that they're played.
import ./puzzle { Puzzle }

pub const puzzles: List<Puzzle> = [
  Puzzle {
    name: "Midnight Snack",
    tip: "Drag a ring to slide its opening under the marshmallows. Get them all out, and keep the noisy pot in.",
    pattern: [:zipped(2, 17, [(-222, 200), (-90, 320), (90, 320), (222, 200)]), :hem(2, 10, -6, 6)],
    contents: [
      (:pot, -80, 235), (:marshmallow, -10, 290), (:marshmallow, 30, 290), (:marshmallow, 70, 280),
      (:marshmallow, 10, 250), (:marshmallow, -70, 500),
    ],
    route: [(0, 8), (1, 1)],
  },
  Puzzle {
    name: "Mind the Kettle",
    tip: "These openings are long enough for the kettle. If it falls out of the bag, the camper wakes.",
    pattern: [
      :zipped(3, 17, [(-228, 230), (-130, 345), (0, 290), (130, 345), (228, 230)]),
      :stitched([(0, 50), (0, 300)]),
      :hem(4, 12, -8, 8),
    ],
    contents: [
      (:pot, -90, 260), (:marshmallow, -160, 265), (:marshmallow, -180, 225), (:kettle, 70, 270),
      (:marshmallow, 125, 290), (:marshmallow, 122, 248),
    ],
    route: [(1, 0), (0, 13), (0, 4)],
  },
  Puzzle {
    name: "Half and Half",
    tip: "That opening would let anything out. But a seam across it leaves two narrow gaps.",
    pattern: [
      :stitched([(0, 50), (0, 525)]),
      :stitched([(-225, 220), (-120, 300), (-15, 250)]),
      :stitched([(225, 220), (120, 300), (15, 250)]),
      :hem(4, 0, -11, 11),
    ],
    contents: [
      (:kettle, -90, 490), (:marshmallow, -25, 510), (:marshmallow, -25, 470), (:pot, 105, 475),
      (:marshmallow, 25, 510), (:marshmallow, 25, 470), (:pot, -110, 220), (:kettle, 110, 240),
    ],
    route: [(0, 9)],
  },
  Puzzle {
    name: "Ballast",
    tip: "The bag leans toward its heavier side. A melon lands softly, so you can drop it to swing the bag.",
    pattern: [
      :zipped(2, 2, [(-225, 340), (-50, 340)]),
      :stitched([(-50, 340), (225, 340)]),
      :stitched([(0, 355), (0, 525)]),
      :stitched([(-225, 190), (-120, 265), (-30, 215), (-25, 50)]),
      :hem(4, 0, -11, 7),
    ],
    contents: [
      (:marshmallow, 210, 315), (:marshmallow, 170, 315), (:marshmallow, 130, 315),
      (:marshmallow, 90, 315), (:melon, 100, 470), (:pot, -100, 185),
    ],
    route: [(1, 13), (1, 5)],
  },
]
