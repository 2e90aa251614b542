// The rows of gabled houses. They're drawn from a fixed seed when the page is built.
import random

type Gable = pointed | stepped | bell | flat

data House { x: Int, ground: Int, width: Int, floors: Int, gable: Gable, tint: Int }

const floor_height = 15

// Each row's left end, right end and ground line.
const rows = [
  (0, 252, 160), (320, 384, 160), (452, 516, 160), (584, 648, 160), (716, 780, 160),
  (848, 1100, 160),
  (0, 88, 304), (132, 228, 304), (340, 398, 304), (440, 472, 304),
  (628, 660, 304), (702, 760, 304), (872, 968, 304), (1012, 1100, 304),
]

const houses = build_houses()

fn build_houses() -> List<House> {
  var rng = random.new(7), built = List<House>(), tint = 0
  for (left, right, ground) in rows {
    count = (right - left) / 28
    width = (right - left) / count
    for index in 0..count {
      tint = (tint + rng.between(1, 5)) % 6
      gable = Gable.all[rng.below(Gable.all.size)]
      built.push(House {
        x: left + index * width,
        ground,
        width,
        floors: rng.between(2, 4),
        gable,
        tint,
      })
    }
  }

  built
}

// The front of a house, from its bottom left corner.
fn outline(house: House) -> Text {
  half = F64(house.width) / 2.0
  step = half * 0.4
  roof = match house.gable {
    :pointed => "l{half} -19 l{half} 19"
    :stepped => "v-4 h{step} v-7 h{step} v-7 h{step} v7 h{step} v7 h{step} v4"
    :bell => "q{half - 7.0} 0 {half - 7.0} -12 a7 7 0 0 1 14 0 q0 12 {half - 7.0} 12"
    :flat => "l5 -10 h4 v-6 h4 v6 h{house.width - 18} l5 10"
  }

  "M0 0 v{-house.floors * floor_height} {roof} V0 Z"
}

// The windows that are lit at night, or else the others.
fn windows(house: House, are_lit: Bool) -> Text {
  var path = ""
  for floor in 0..house.floors {
    for bay, x in [6, house.width - 12] {
      is_door = floor == 0 and bay == house.tint % 2
      is_lit = not is_door and (house.x + floor * 2 + bay * (floor + 1)) % 3 != 0
      if is_lit != are_lit { continue }
      path.add("M{x} {-floor * floor_height - 12} h6 v{if is_door { 12 } else { 8 }} h-6 Z")
    }
  }

  path
}

pub view Houses() {
  for index, house in houses key index {
    <g class="house tint-{house.tint}" transform="translate({house.x} {house.ground})">
      <path class="roof" d={outline(house)} transform="translate(0 -8)"/>
      <path class="wall" d={outline(house)}/>
      <path class="window" d={windows(house, false)}/>
      <path class="window lit" d={windows(house, true)}/>
    </g>
  }
}
