// Each drawing is a stack of colored SVG outlines. It faces right, with its feet at the origin.

pub type Layer = (Literal, Literal)

pub const tuft: List<Layer> = [("#5f8a40", "M-1 0-4-5-.7-2 0-7 .8-2 4-5 1 0Z")]

pub const boulder: List<Layer> = [
  ("#8b857c", "M-14 0-12-12-2-18 10-14 15-1 2 3Z"),
  ("#bcb6aa", "M-14-2-12-12-2-18 10-14 1-7Z"),
]

pub const lighthouse: List<Layer> = [
  ("#f3ede0", "M4 2V-18H36V2Z"),
  ("#37474f", "M2-17 8-29H32L39-17ZM24-13H31V-6H24Z"),
  ("#fdfaf2", "M-17 3Q0 8 15 3L9-66H-11Z"),
  ("#d2492a", "M-15.4-16H13.4L12.2-30H-14.2ZM-13-44H11L10-56H-12Z"),
  ("rgb(40 30 40 / 0.13)", "M5 5Q10 4.5 15 3L9-66H3Z"),
  ("#ffdf7e", "M-8-68H6V-81H-8Z"),
  ("#37474f", "M-15-65H13V-70H-15ZM-12-80-1-92 10-80ZM-5 5V-5Q-1-10 3-5V5ZM-1.6-70V-80H-.4V-70Z"),
]
