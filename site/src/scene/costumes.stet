// What everyone wears. A head is centered on (0, 0), and is 84 units wide and 96 high.
import ../guests { Guest }

// A shape with no `width` is filled, and any other is a line.
pub data Shape { color: Literal, path: Text, width: Int? = none }

// The shapes `behind` go under the head, and those on the `face` turn with the eyes.
pub data Costume {
  skin: Literal,
  hair: Literal,
  coat: Literal,
  behind: List<Shape> = [],
  chest: List<Shape> = [],
  face: List<Shape> = [],
  hat: List<Shape> = [],
}

const gold: Literal = "#e3b54f"
const linen: Literal = "#f8f1e1"
const ink: Literal = "#221a1c"

fn fill(color: Literal, path: Str) -> Shape { Shape { color, path } }

fn line(color: Literal, width: Int, path: Str) -> Shape { Shape { color, path, width } }

fn circle(x: Int, y: Int, radius: Int) -> Text {
  arc = "a{radius} {radius} 0 1 0"
  "M{x - radius} {y} {arc} {2 * radius} 0 {arc} {-2 * radius} 0"
}

// A circle and its mirror image.
fn pair(x: Int, y: Int, radius: Int) -> Text { circle(-x, y, radius) + circle(x, y, radius) }

const shirt_front = fill(linen, "M-24 52 L0 62 L24 52 L0 132Z")
const bow_tie = "M0 66 L-17 57 V75Z M0 66 L17 57 V75Z"
const side_hair = "M-44 2 Q-52 -28 -32 -36 L-35 0Z M44 2 Q52 -28 32 -36 L35 0Z"
const parted_hair = "M-44 4 Q-52 -54 0 -54 Q52 -54 44 4 Q34 -24 0 -36 Q-34 -24 -44 4Z"
const neckline = "M-36 56 Q0 112 36 56 L0 48Z"

pub const host = Costume {
  skin: "#f3cdb4",
  hair: "#d5cfdc",
  coat: "#6c3f82",
  behind: [fill("#c2bbcc", circle(0, -66, 27))],
  chest: [
    fill("#f3cdb4", neckline),
    fill(linen, pair(22, 59, 5) + pair(16, 68, 5) + pair(6, 74, 6)),
  ],
  face: [line(gold, 2, pair(16, -4, 11) + "M-5 -5 H5")],
  hat: [
    fill("#d5cfdc", parted_hair),
    fill(gold, "M-27 -45 L-30 -64 L-14 -55 L0 -76 L14 -55 L30 -64 L27 -45 Q0 -54 -27 -45Z"),
    fill(linen, pair(44, 20, 5) + circle(0, -59, 4)),
  ],
}

pub const butler = Costume {
  skin: "#e6b995",
  hair: "#2c2428",
  coat: "#191619",
  chest: [
    shirt_front,
    fill(ink, bow_tie + circle(0, 88, 2) + circle(0, 102, 2)),
    line("#3b353b", 2, "M-34 56 L-30 84 L0 140 L30 84 L34 56"),
  ],
  hat: [
    fill(
      "#2c2428",
      "M-43 -4 Q-50 -54 0 -53 Q50 -54 43 -4 Q36 -34 22 -37 L0 -30 L-22 -37 Q-36 -34 -43 -4Z",
    ),
  ],
}

const sailor = Costume {
  skin: "#e8a982",
  hair: "#e4e0d8",
  coat: "#25457a",
  chest: [
    shirt_front,
    line("#25457a", 4, "M-20 78 H20 M-16 91 H16 M-12 104 H12"),
    fill(gold, pair(32, 100, 5)),
  ],
  face: [fill("#e4e0d8", "M-39 6 Q-44 60 0 70 Q44 60 39 6 Q30 22 0 16 Q-30 22 -39 6Z")],
  hat: [
    fill(linen, "M-42 -36 Q-70 -62 0 -72 Q70 -62 42 -36Z"),
    fill("#16264a", "M-43 -42 H43 V-30 Q0 -16 -43 -30Z"),
    line(gold, 3, "M0 -64 V-46 M-5 -59 H5 M-9 -52 Q0 -41 9 -52"),
  ],
}

const farmer = Costume {
  skin: "#f0b48e",
  hair: "#b95a28",
  coat: "#b5493c",
  behind: [fill("#b95a28", pair(42, 22, 12) + pair(46, 42, 11) + pair(48, 60, 9))],
  chest: [fill("#4a7199", "M-38 55 h13 V90 H25 V55 h13 V300 H-38Z"), fill(gold, pair(31, 96, 4))],
  face: [fill("#b9693f", pair(21, 10, 1) + pair(27, 13, 1) + pair(29, 7, 1))],
  hat: [
    fill("#d6ae58", "M-36 -40 Q-34 -80 0 -80 Q34 -80 36 -40Z"),
    line("#6b8f43", 9, "M-31 -50 Q0 -56 31 -50"),
    fill("#ebc974", "M-76 -26 Q0 -70 76 -26 Q0 -32 -76 -26Z"),
  ],
}

const bishop = Costume {
  skin: "#8d5a3c",
  hair: "#d9d5cf",
  coat: "#8e2f6b",
  chest: [line(linen, 8, "M-17 54 Q0 62 17 54"), line(gold, 5, "M0 78 V112 M-11 89 H11")],
  hat: [
    fill("#d9d5cf", side_hair),
    fill(linen, "M-36 -30 Q-52 -80 0 -122 Q52 -80 36 -30Z"),
    line(gold, 7, "M-34 -33 H34 M0 -35 V-112 M-15 -78 H15"),
  ],
}

const colonel = Costume {
  skin: "#eea48c",
  hair: "#cfc8bd",
  coat: "#c23a32",
  chest: [
    line(linen, 11, "M-36 64 L44 150"),
    line(gold, 11, "M-66 72 L-40 59 M66 72 L40 59"),
    fill(gold, circle(26, 94, 6) + circle(42, 94, 6)),
  ],
  face: [fill("#ece7dd", "M0 13 Q-22 8 -44 28 Q-16 32 0 22 Q16 32 44 28 Q22 8 0 13Z")],
  hat: [
    fill(ink, "M-45 -22 Q-62 -116 0 -116 Q62 -116 45 -22 Q0 -36 -45 -22Z"),
    line("#c23a32", 9, "M38 -52 Q44 -76 37 -96"),
    fill(gold, circle(0, -52, 8)),
  ],
}

const judge = Costume {
  skin: "#c68a62",
  hair: "#e9e3d5",
  coat: "#2e2730",
  behind: [
    fill("#e9e3d5", pair(47, -14, 15) + pair(51, 10, 15) + pair(52, 34, 15) + pair(52, 58, 15)),
    line("#b9b09d", 2, pair(54, 34, 6) + pair(53, 58, 6) + pair(53, -14, 5)),
  ],
  chest: [
    line("#a8302f", 14, "M-38 84 V300 M38 84 V300"),
    fill(linen, "M-2 54 H-12 L-18 96 H-2Z M2 54 H12 L18 96 H2Z"),
  ],
  face: [line(ink, 2, "M-27 3 H27 M-27 3 q11 16 22 0 M5 3 q11 16 22 0")],
  hat: [
    fill("#e9e3d5", "M-48 -14 Q-54 -64 0 -64 Q54 -64 48 -14 Q0 -48 -48 -14Z"),
    line("#b9b09d", 2, "M-34 -36 Q0 -50 34 -36 M-26 -48 Q0 -58 26 -48"),
  ],
}

const doctor = Costume {
  skin: "#b47850",
  hair: "#2a2026",
  coat: "#e6ebe8",
  behind: [fill("#2a2026", "M-46 -20 Q-64 44 -30 46 H30 Q64 44 46 -20Z")],
  chest: [
    fill("#4c9c94", "M-22 53 H22 L0 100Z"),
    line("#39414a", 4, "M-24 55 Q-44 90 -30 108 M24 55 Q42 76 34 92"),
    fill("#8e9aa3", circle(33, 98, 9)),
  ],
  hat: [
    fill("#2a2026", parted_hair),
    line("#7a5239", 6, "M-40 -30 Q0 -46 40 -30"),
    fill("#dfe8ec", circle(0, -44, 16)),
    fill("#7f8f99", circle(0, -44, 5)),
  ],
}

const banker = Costume {
  skin: "#f2c6a6",
  hair: "#7b6a5c",
  coat: "#5b6170",
  chest: [shirt_front, fill("#2f8158", "M-7 62 H7 L4 72 L9 104 L0 118 L-9 104 L-4 72Z")],
  face: [
    line(gold, 2, circle(16, -4, 12) + "M27 2 Q36 30 28 56"),
    line("#5c4d42", 3, "M-14 21 L-3 18 M14 21 L3 18"),
  ],
  hat: [
    fill("#7b6a5c", side_hair),
    fill("#37333d", "M-33 -34 L-39 -110 H39 L33 -34Z"),
    fill("#2f8158", "M-34 -52 H34 L33 -38 H-33Z"),
    line("#37333d", 9, "M-54 -39 Q0 -27 54 -39"),
  ],
}

const chef = Costume {
  skin: "#dfa177",
  hair: "#33241f",
  coat: "#f2ede2",
  chest: [
    fill("#cf4536", "M-24 50 Q0 60 24 50 L6 72 L14 92 L0 78 L-14 92 L-6 72Z"),
    fill(ink, pair(24, 92, 3) + pair(24, 110, 3)),
  ],
  face: [line("#33241f", 5, "M0 17 Q-22 26 -30 16 q-3 -7 4 -7 M0 17 Q22 26 30 16 q3 -7 -4 -7")],
  hat: [
    fill("#33241f", side_hair),
    fill("#fffaf0", pair(29, -80, 24) + circle(0, -92, 27)),
    fill("#ece5d6", "M-37 -69 H37 V-30 H-37Z"),
    line("#d2c9b6", 2, "M-18 -62 V-36 M0 -62 V-36 M18 -62 V-36"),
  ],
}

const explorer = Costume {
  skin: "#7d4d33",
  hair: "#241a19",
  coat: "#b39a62",
  behind: [fill("#241a19", pair(42, -12, 17) + pair(44, 16, 16) + pair(36, 36, 14))],
  chest: [fill("#e07b35", "M-24 50 Q0 60 24 50 L0 86Z"), line("#5d4028", 7, "M42 60 L-44 150")],
  hat: [
    fill("#e6d6a8", "M-44 -38 Q-44 -82 0 -82 Q44 -82 44 -38 L64 -22 Q0 -36 -64 -22Z"),
    fill("#e6d6a8", circle(0, -83, 6)),
    line("#7a5a34", 6, "M-41 -42 Q0 -50 41 -42"),
  ],
}

const medium = Costume {
  skin: "#ddb08c",
  hair: "#1f1a2b",
  coat: "#3f3585",
  behind: [fill("#1f1a2b", "M-44 -20 Q-70 50 -42 84 L-20 30 H20 L42 84 Q70 50 44 -20Z")],
  chest: [fill(gold, "M4 84 a14 14 0 1 0 10 22 a12 12 0 0 1 -10 -22Z")],
  face: [fill(ink, circle(20, 22, 2))],
  hat: [
    fill("#2a9d9a", "M-45 -12 Q-66 -76 0 -78 Q66 -76 45 -12 Q26 -30 0 -36 Q-26 -30 -45 -12Z"),
    line(
      "#1c7476",
      3,
      "M0 -40 Q-28 -42 -46 -34 M0 -44 Q-20 -62 -40 -58 M0 -40 Q28 -42 46 -34 M0 -44 Q20 -62 40 -58",
    ),
    fill("#e98bb0", "M0 -48 Q-20 -92 12 -118 Q18 -80 0 -48Z"),
    fill(gold, circle(0, -45, 9)),
    line(gold, 3, pair(45, 24, 10)),
  ],
}

const soprano = Costume {
  skin: "#f7cfb5",
  hair: "#ecc257",
  coat: "#c2527c",
  behind: [
    fill("#ecc257", pair(45, 20, 13) + pair(49, 42, 13) + pair(51, 64, 12) + pair(52, 84, 10)),
  ],
  chest: [fill("#f7cfb5", neckline), fill("#4aa3d0", circle(0, 72, 6))],
  hat: [
    fill("#ecc257", parted_hair),
    fill(
      linen,
      "M-36 -40 Q-80 -48 -68 -102 Q-58 -66 -28 -60Z M36 -40 Q80 -48 68 -102 Q58 -66 28 -60Z",
    ),
    fill("#aab4bf", "M-43 -32 Q-42 -76 0 -76 Q42 -76 43 -32Z"),
    line(gold, 7, "M-41 -33 H41 M0 -35 V-73"),
  ],
}

pub table of(guest: Guest) -> Costume {
  :sailor   => sailor
  :farmer   => farmer
  :bishop   => bishop
  :colonel  => colonel
  :judge    => judge
  :doctor   => doctor
  :banker   => banker
  :chef     => chef
  :explorer => explorer
  :medium   => medium
  :soprano  => soprano
}
