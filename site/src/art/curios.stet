// The things that can be buried. Each is drawn about its middle, to fit its size in things.stet.
import shading { abs, direction, sin }
import ../things { Kind }
import ./cellar
import ./shapes { Shape, block, dot, line, oval, ring, scratch }

pub fn drawing(kind: Kind, time: F32) -> List<Shape> {
  match kind {
    :cellar => cellar.drawing(time)
    :tusk => tusk
    :submarine => submarine
    :parcel => parcel
    :bear => bear(time)
    :piano => piano
    :fish => fish
    :chest => chest
    :teapot => teapot
    :clock => clock(time)
    :boot => boot
    :crown => crown
    :spoon => spoon
    :stone => stone
  }
}

const stone: List<Shape> = [
  block(:stone, 0, 0, 3.1, 2).rounded(1.75).tapered(0.22),
  oval(:stone, -0.7, -0.6, 1.1, 0.55).flat().shaded(-0.2),
  dot(:stone, 1.2, 0.5, 0.25).shaded(0.5),
  dot(:stone, 0.5, 1, 0.16).shaded(0.5),
]

const spoon: List<Shape> = [
  line(:metal, -4.3, 0, 2, 0, 0.65).tapered(0.6),
  oval(:metal, 3, 0, 2, 1.35),
  oval(:metal, 3.1, 0.1, 1.4, 0.8).flat().shaded(0.35),
  line(:paper, 2.5, -0.3, 3.6, -0.3, 0.14).flat(),
]

const tusk: List<Shape> = [
  line(:paper, -11, -4.2, 12.6, -5.6, 2.2).bowed(4.9).tapered(0.85),
  oval(:wood, -11.4, -4.5, 1.3, 2.1).turned(0.65).shaded(-0.3),
  oval(:wood, -11.5, -4.6, 0.6, 1.2).turned(0.65).flat().shaded(0.5),
  scratch(-7, -3.7, -8.4, -0.8).bowed(-0.4).faded(0.6),
  scratch(-4.6, -2.5, -5.3, -0.4).bowed(-0.3).faded(0.6),
  scratch(-1, -1.4, -1.2, 0.2).bowed(-0.2).faded(0.6),
]

const submarine: List<Shape> = [
  line(:metal, 0.6, -4, 0.6, -6.6, 0.3),
  line(:metal, 0.6, -6.6, 2, -6.6, 0.4),
  block(:red, 0, -3.9, 2.7, 1.2).tapered(0.25).rounded(0.5),
  block(:red, -8.4, 0, 2.9, 1.5).tapered(0.7).turned(1.57),
  oval(:yellow, 0.6, 0, 9.4, 3.9),
  scratch(6.8, -2.8, 6.8, 2.8).bowed(-0.6),
  scratch(-5.4, -2.9, -5.4, 2.9).bowed(0.6),
]
  + [-3, 0, 3].flat_map(x => [
    dot(:water, F32(x) + 0.7, -0.1, 1),
    ring(:metal, F32(x) + 0.7, -0.1, 1.25, 0.2),
  ])

const parcel: List<Shape> = [
  ring(:red, -1.3, -6.1, 1.2, 0.25),
  ring(:red, 1.3, -6.1, 1.2, 0.25),
  block(:blue, 0, 0, 7.5, 5.6).rounded(0.6),
  block(:red, 0, 0, 0.6, 5.6),
  block(:red, 0, 0, 7.5, 0.6),
  block(:paper, 0, 0, 5.6, 3.8).rounded(0.5).flat(),
]

fn bear(time: F32) -> List<Shape> {
  breath = sin(time * 1.2) * 0.22
  [
    oval(:wood, 7.4, 1.4, 1, 1),
    oval(:wood, 1.4, -breath, 6.4, 4.6 + breath),
    oval(:wood, 3.6, 3.5, 2.8, 1.2).shaded(0.2),
    line(:wood, -1, 3.2, -5, 3.8, 1.1).shaded(0.2),
    oval(:wood, -6, -2, 1, 1).shaded(0.3),
    oval(:wood, -4.4, 0.4, 3.1, 2.8),
    line(:red, -3.4, -2.2, 1.6, -3.2, 1.5).bowed(-1.2).tapered(0.8),
    oval(:paper, 2, -3, 0.7, 0.7),
    oval(:skin, -6.2, 1.5, 1.7, 1.15),
    dot(:ink, -7.3, 1.1, 0.5),
    scratch(-5.2, 0, -3.8, 0.2).bowed(0.4),
  ]
}

const piano: List<Shape> = [
  block(:red, 0, 0, 6, 5.3).shaded(0.7),
  block(:red, 0, -5, 6.5, 0.5).shaded(0.5),
  block(:red, 0, 3.6, 4.6, 1.1).shaded(0.8),
  block(:paper, 0, -2.5, 1.9, 1.4).turned(0.06),
  scratch(-1.3, -3, 1.3, -2.9),
  scratch(-1.3, -2.1, 1.3, -2),
  line(:yellow, -4.2, -3.3, -4.2, -1.6, 0.25),
  line(:yellow, 4.2, -3.3, 4.2, -1.6, 0.25),
  block(:paper, 0, 0.8, 6.4, 1.1),
  oval(:yellow, -0.9, 5.2, 0.6, 0.3),
  oval(:yellow, 0.9, 5.2, 0.6, 0.3),
] + [-5, -4, -2, -1, 0, 2, 3, 5].map(key => block(:ink, F32(key) * 1.05, 0.4, 0.3, 0.7).flat())

const fish: List<Shape> = [
  block(:stone, 0, 0, 8, 3).rounded(2.5).shaded(0.45),
  line(:paper, -5, 0, 4, 0, 0.25).flat(),
  block(:paper, -5.7, 0, 1.9, 1.1).tapered(1).turned(1.57).flat(),
  block(:paper, 5.2, 0, 2.2, 1.9).tapered(0.8).rounded(0.6).turned(1.57).flat(),
  dot(:ink, 4.8, -0.5, 0.45),
]
  + List.filled_by(6, rib => {
    (x, length) = (F32(rib) * 1.15 - 3.7, 2 - abs(F32(rib) - 3.6) * 0.3)
    line(:paper, x, -length, x, length, 0.17).bowed(-0.55).flat()
  })

const chest: List<Shape> = [block(:wood, 0, -2.3, 4.9, 1.5).rounded(1.3).turned(-0.1).shaded(0.2)]
  + List.filled_by(
    7,
    coin => oval(:yellow, F32(coin) * 1.2 - 3.4, -0.6 - F32(coin % 2) * 0.45, 0.8, 0.7),
  )
  + [
    block(:wood, 0, 1.7, 4.9, 2.1),
    block(:metal, -3.2, 1.7, 0.45, 2.1).shaded(0.4),
    block(:metal, 3.2, 1.7, 0.45, 2.1).shaded(0.4),
    block(:yellow, 0, 0.9, 0.9, 1).rounded(0.4),
    line(:ink, 0, 0.6, 0, 1.3, 0.25).tapered(0.5).flat(),
  ]

const teapot: List<Shape> = [
  ring(:paper, -3.3, -0.1, 1.9, 0.35),
  line(:paper, 2.4, 1.2, 5.2, -1.7, 0.9).bowed(0.6).tapered(0.55),
  oval(:blue, 0, -3.2, 0.55, 0.55),
  oval(:paper, 0, 0.4, 3.3, 2.8),
  oval(:blue, 0, -2.2, 1.8, 0.6),
  dot(:yellow, 0, 0.6, 0.4),
]
  + List.filled_by(6, petal => {
    at = direction(F32(petal) * 1.047)
    dot(:blue, at.x, at.y + 0.6, 0.45)
  })

fn clock(time: F32) -> List<Shape> {
  hand = direction(time.floor() * 0.5) * 1.8
  [
    line(:metal, -1.2, 2, -2.2, 3.6, 0.3),
    line(:metal, 1.2, 2, 2.2, 3.6, 0.3),
    oval(:yellow, -2, -2.8, 1.4, 0.9).turned(-0.6),
    oval(:yellow, 2, -2.8, 1.4, 0.9).turned(0.6),
    oval(:red, 0, 0, 3.1, 3.1),
    oval(:paper, 0, 0, 2.3, 2.3),
    scratch(0, 0, hand.x, hand.y),
    line(:ink, 0, 0, -0.9, -0.7, 0.16).flat(),
  ]
}

const boot: List<Shape> = [
  block(:red, 0.4, 2, 3, 1.3).rounded(1.2),
  block(:red, -1, -0.5, 1.7, 3),
  block(:red, -0.2, 1.9, 2.2, 0.9).flat(),
  block(:yellow, -1, -3.1, 2, 0.55),
  block(:wood, 0.4, 3.3, 3.1, 0.35),
  dot(:paper, -1.4, -1.2, 0.35),
  dot(:paper, -0.3, 0.2, 0.35),
  dot(:paper, 1.6, 1.8, 0.35),
]

const crown: List<Shape> = [-1, 1, 0].flat_map(point => [
  block(:yellow, F32(point) * 2.1, -0.4, 1.4, 1.9).tapered(1).turned(F32(point) * 0.25),
  oval(:paper, F32(point) * 2.55, -2.3, 0.5, 0.5),
])
  + [
    block(:yellow, 0, 1.6, 3.2, 0.85).rounded(0.4),
    oval(:red, 0, 1.6, 0.6, 0.55),
    dot(:blue, -1.9, 1.6, 0.4),
    dot(:blue, 1.9, 1.6, 0.4),
  ]
