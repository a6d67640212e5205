// Each drawing is a stack of colored SVG outlines. It faces right, with its feet at the origin.

pub type Layer = (Literal, Literal)

pub data Drawing {
  // The box that the page shows of it, as its left, top, width and height. The default fits a
  // standing puffin. The canvas draws all of it, whatever its frame.
  frame: Literal = "-20 -36 40 40",
  layers: List<Layer>,
}

pub const tuft = Drawing { layers: [("#5f8a40", "M-1 0-4-5-.7-2 0-7 .8-2 4-5 1 0Z")] }

pub const boulder = Drawing {
  layers: [
    ("#8b857c", "M-14 0-12-12-2-18 10-14 15-1 2 3Z"),
    ("#bcb6aa", "M-14-2-12-12-2-18 10-14 1-7Z"),
  ],
}

pub const lighthouse = Drawing {
  layers: [
    ("#f3ede0", "M4 2V-18H36V2Z"),
    ("#37474f", "M2-17 8-29H32L39-17ZM24-13H31V-6H24Z"),
    ("#fdfaf2", "M-17 3Q0 8 15 3L9-66H-11Z"),
    ("#d2492a", "M-15.4-16H13.4L12.2-30H-14.2ZM-13-44H11L10-56H-12Z"),
    ("rgb(40 30 40 / 0.13)", "M5 5Q10 4.5 15 3L9-66H3Z"),
    ("#ffdf7e", "M-8-68H6V-81H-8Z"),
    ("#37474f", "M-15-65H13V-70H-15ZM-12-80-1-92 10-80ZM-5 5V-5Q-1-10 3-5V5ZM-1.6-70V-80H-.4V-70Z"),
  ],
}

const puffin_back: Literal =
  "M-12-5C-9-9-8-15-6-20C-7-28-3-32 2-32C7-32 9-28 8-24C7-20 8-17 8-13C8-7 4-3-1-3C-5-3-8-4-12-5Z"

const puffin_belly: Literal = "M7.2-19C9.2-15 9-9 5-5C2-2.5-3-3-5-4C-1-8-1-14 0-19Q4-17.8 7.2-19Z"
const puffin_cheek: Literal = "M-2.8-26C-1-31 6-31.2 7.5-28.5V-23C5-20.3-1-21.3-2.8-26Z"
const puffin_bill: Literal = "M6.5-30C11-30 14-27.5 15.2-24.5C13-22.3 10-21.4 6.5-22Z"
const puffin_eye: Literal = "M1-26.6 3.5-29.2 4.5-26.8Q3.4-25 1-26.6Z"

// It's bare wood on a peg, so that a player can tell it from a bird even if a puffin can't.
pub const decoy = Drawing {
  layers: [
    ("#6d4c2b", "M-2 0V-5H1V0ZM-8 2V-1H7V2Z"),
    ("#8a5a2e", puffin_back),
    ("#ecd3a0", puffin_belly),
    ("#ecd3a0", puffin_cheek),
    ("#d9783a", puffin_bill),
    ("#4a2f17", puffin_eye),
    ("#6d4522", "M-8-7Q-5-12-3.5-19Q-3.5-11-8-7Z"),
  ],
}

pub const puffling = Drawing {
  frame: "-14 -25 28 28",
  layers: [
    ("#e0925a", "M-4 .5H0V-2H-3ZM1 .5H5L4-2H1Z"),
    ("#3c3b44", "M-9-5Q-10-12-4-14Q-4-20-1-19L0-22 1-19.5 3-21 3-19Q8-17 6-12Q10-3 1-1Q-6 0-9-5Z"),
    ("#d8d6d2", "M1-9Q7-11 7-6Q6-1 0-1Q-2-5 1-9Z"),
    ("#2b2b30", "M6-16.5 10.5-14.6 6-13.2Z"),
    ("#fff", "M2-15.6A1.4 1.4 0 1 1 2-15.5Z"),
    ("#111", "M2.9-15.6A.8 .8 0 1 1 2.9-15.5Z"),
  ],
}

pub const burrow = Drawing {
  frame: "-20 -22 40 40",
  layers: [
    ("#a8895a", "M-17 3Q0-4 17 3Q14 10 0 10Q-14 10-17 3Z"),
    ("#5c8a3c", "M-19 3Q-15-15 0-15Q15-15 19 3Q10 0 0 1Q-10 0-19 3Z"),
    ("#96bd60", "M-14-6Q-9-15 0-15Q7-15 11-11Q-3-13-14-6Z"),
    ("#6b5133", "M-12 4Q-11-9 0-9Q11-9 12 4Q0 7-12 4Z"),
    ("#261b12", "M-9 4Q-8-6 0-6Q8-6 9 4Q0 6-9 4Z"),
  ],
}

pub const scar = Drawing {
  frame: "-23 -23 46 46",
  layers: [
    ("#8a6f48", "M-20 2-13-6-3-4 5-9 12-3 21 1 13 8 2 6-9 10Z"),
    ("#5d4830", "M-11 1-4-2 5-4 12 2 2 3-5 6Z"),
  ],
}

pub const clod = Drawing {
  layers: [("#6b5133", "M-7-4H7L4 2-4 3Z"), ("#6f9c46", "M-8-3-5-8-2-5 1-9 3-5 7-7 8-3Z")],
}

pub const scarecrow = Drawing {
  frame: "-23 -44 46 46",
  layers: [
    ("#6d4c2b", "M-1.5 0V-30H1.5V0ZM-21-28H21V-25.5H-21Z"),
    ("#f2b929", "M-17-30H17V-22L7-23 9-8 3-10-1-7-4-10-9-8-7-23-17-22Z"),
    ("#cf9412", "M-.6-30H.6V-9H-.6Z"),
    ("#ecd9ae", "M-5-34A5 5 0 1 1-5-33.9Z"),
    ("#f2b929", "M-10-34-5-38Q0-46 5-38L9-36Z"),
    ("#3a2c1c", "M-2.8-34H-1.2V-32.4H-2.8ZM1.2-34H2.8V-32.4H1.2Z"),
  ],
}

pub const wall = Drawing {
  frame: "-29 -41 58 58",
  layers: [
    ("#4f4c49", "M-27 2V-19L-23-25H23L27-19V2Z"),
    ("#8f9296", "M-26 1V-7H-12V1ZM4 1V-7H17V1ZM-19-8.4V-16H-4V-8.4ZM12-8.4V-16H26V-8.4Z"),
    (
      "#a7a59d",
      "M-10.6 1V-7H2.6V1ZM18.4 1V-7H26V1ZM-26-8.4V-16H-20.4V-8.4ZM-2.6-8.4V-16H10.6V-8.4Z",
    ),
    ("#cfcdc6", "M-26-17.4-22-25-13-26-12-17.4ZM-10.6-17.4-11.6-25 0-26.5V-17.4Z"),
    ("#c0c1bf", "M1.4-17.4V-25.5L12-25 11-17.4ZM12.4-17.4 13.4-26 22-25 26-17.4Z"),
    ("#d6ae58", "M-17-13Q-13-16-10-13Q-13-10-17-13ZM7-3Q10-6 13-3Q10-1 7-3Z"),
  ],
}

pub const gull = Drawing {
  frame: "-23 -32 42 42",
  layers: [
    ("#d99a8a", "M-2 0V-7H-.8V0ZM2 0V-7H3.2V0Z"),
    ("#fff", "M-17-12 2-16Q2-25 7-24Q12-24 11-18Q13-6 1-5Q-8-5-17-12Z"),
    ("#6f7b86", "M-20-13Q-6-19 4-16Q5-8-4-8Q-12-8-20-13Z"),
    ("#20242a", "M-22-13.5-14-15-13-9.7ZM7.2-21.6H8.8V-20H7.2Z"),
    ("#f2c230", "M10.5-21.5 17-20 16.5-18.3 10.8-18.7Z"),
  ],
}

pub const planks = Drawing {
  frame: "-20 -20 40 40",
  layers: [
    ("#6b4e2e", "M-18-7H18V11H-18Z"),
    ("#d3ab70", "M-18-10H-12V8H-18ZM-11-10H-4V8H-11ZM-3-10H3V8H-3ZM4-10H11V8H4ZM12-10H18V8H12Z"),
  ],
}

pub const puffin = Drawing {
  layers: [
    ("#f4701f", "M-5 .5H2L0-1.8V-5H-2V-1.8ZM0 1.2H7.5L4-1.2V-5H2V-1.2Z"),
    ("#1d2129", puffin_back),
    ("#fff", puffin_belly),
    ("#f4f3ef", puffin_cheek),
    ("#f4551d", puffin_bill),
    ("#ffd257", "M6.5-30H9.3Q11.3-26 9.3-21.8L6.5-22Z"),
    ("#5d6f85", "M6.5-30H8.3Q10.2-26 8.3-21.8L6.5-22Z"),
    ("#1d2129", puffin_eye),
  ],
}

pub const swimmer = Drawing {
  layers: [
    ("rgb(255 255 255 / 0.45)", "M-16 0Q0-3 13 0Q0 4-16 0Z"),
    ("#1d2129", "M-14-6Q-7-5-3-7Q-4-16 3-16Q9-16 8-8Q10-2 6 0H-9Z"),
    ("#fff", "M0-11Q2-16 7.5-13.5V-8Q2-6 0-11ZM2 0Q3-5 8.4-5Q9-1 6 0Z"),
    ("#f4551d", "M7-14.5Q12-14 13.5-10Q11-7.5 7-7.8Z"),
  ],
}

pub const egg = Drawing {
  frame: "-10 -17 20 20",
  layers: [
    ("#fffaf0", "M0 0C-7 0-5.5-13 0-13C5.5-13 7 0 0 0Z"),
    ("#ddd2bd", "M0 0C5-1 4.5-8 2.5-12C6-9 6.5 0 0 0Z"),
  ],
}

const flying_body: List<Layer> = [
  ("#f4701f", "M-11-11-20-10-19-6.5-10-9Z"),
  ("#1d2129", "M-17-14Q-4-21 5-19Q10-23 15-19V-12Q2-3-11-9Z"),
  ("#fff", "M-11-10Q-2-14 6-13L7-9Q-3-5-11-10ZM7-16Q10-21 15-18.5V-12.5Q9-11 7-16Z"),
  ("#f4551d", "M14-19.5Q20-19 22-14.5Q19-12 14-12Z"),
  ("#1d2129", "M10.5-17.5H12.3V-15.7H10.5Z"),
]

pub const puffin_wings_up = Drawing {
  layers: flying_body + [("#343a47", "M3-17Q2-28-9-35Q-9-24-6-16Z")],
}

pub const puffin_wings_down = Drawing {
  layers: flying_body + [("#343a47", "M3-16Q2-5-8 1Q-9-9-6-16Z")],
}

pub const gull_in_flight = Drawing {
  layers: [
    ("#8995a0", "M4-14Q8-28 22-33Q10-20 8-13Z"),
    ("#fff", "M-20-13Q-2-18 10-16Q16-18 18-13Q8-5-8-9L-19-8Z"),
    ("#6f7b86", "M4-14Q0-31-24-35Q-8-24-6-12Z"),
    ("#20242a", "M-24-35-14-32.5-16-28.5Z"),
    ("#f2c230", "M17-15 24-13 17-12Z"),
  ],
}

pub const boat = Drawing {
  frame: "-42 -54 82 82",
  layers: [
    ("rgb(255 255 255 / 0.6)", "M-42 1Q0-5 38 1Q0 8-42 1Z"),
    ("#fdfaf2", "M-4-12V-29H14L18-12Z"),
    ("#37474f", "M-7-29V-32H17V-29ZM0-25H11L13-18H0Z"),
    ("#d2492a", "M-32-12H14L36-17Q32-4 24 2H-29Z"),
    ("#fdfaf2", "M-32-12H14L36-17 35-14 14-9H-31.5Z"),
  ],
}

pub fn visitor(coat: Literal) -> Drawing {
  Drawing {
    layers: [
      ("#33414d", "M-4 0V-11H-.7V0ZM.7 0V-11H4V0Z"),
      (coat, "M-6-9V-20Q0-27 6-20V-9Z"),
      ("#e0ac85", "M-4.5-28A4.5 4.5 0 1 1-4.5-27.9Z"),
      (coat, "M-5-29Q0-38 5-29Z"),
      ("#20242a", "M2-29.5H9V-26H2Z"),
    ],
  }
}

pub const tick = Drawing {
  layers: [
    ("#fff", "M-8.5 0A8.5 8.5 0 1 1-8.5 .1Z"),
    ("#1b7f4b", "M-7 0A7 7 0 1 1-7 .1Z"),
    ("#fff", "M-4.4 .4-3-1-1.2 .8 3-3.4 4.4-2-1.2 3.6Z"),
  ],
}

pub const storm_mark = Drawing {
  frame: "-14 -14 28 28",
  layers: [
    ("#fff", "M0-12.5 12.5 0 0 12.5-12.5 0Z"),
    ("#5b2a9d", "M0-10.4 10.4 0 0 10.4-10.4 0Z"),
    ("#ffe066", "M2-7-4 1.2H-.6L-2 7 4-1.4H.6Z"),
  ],
}

pub const alarm = Drawing {
  layers: [
    ("#fff", "M-10.5 0A10.5 10.5 0 1 1-10.5 .1Z"),
    ("#c62f22", "M-9 0A9 9 0 1 1-9 .1Z"),
    ("#fff", "M-1.4-6H1.4L1 1.6H-1ZM-1.3 3.2H1.3V5.8H-1.3Z"),
  ],
}
