// A drawbridge, drawn from the middle of its deck.
import math { pi }
import ../rules/map { City }
import ../rules/pair { Lift, Pair, swing_ticks }
import ./layout { Point }

const leaf_length = 30.0
const steepest_degrees = 72.0

pub view Drawbridge(linked: Pair, city: City) {
  for side in [1, -1] {
    <g transform="scale({side} 1)">
      <Leaf lift={linked.lift(city)}/>
      if not linked.admits(:cart, city) {
        <Barrier from={Point { x: -41.0, y: -18.0 }} to={Point { x: -41.0, y: 18.0 }}/>
      }
    </g>
  }
  if not linked.admits(:boat, city) {
    for y in [-24, 28] {
      <Barrier from={Point { x: -27.0, y: F64(y) }} to={Point { x: 27.0, y: F64(y) }}/>
    }
  }
}

// The left leaf, with the post and the balance beam that it hangs from.
view Leaf(lift: Lift) {
  angle = steepest_degrees * pi / 180.0 * F64(lift) / F64(swing_ticks)
  reach = (leaf_length * angle.cos()).round_to(1)
  rise = (leaf_length * angle.sin()).round_to(1)
  frame = "M0 -17 V-44 m{-reach * 0.5} {rise * 0.5} l{reach * 1.4} {-rise * 1.4}"

  <g transform="translate({-leaf_length} 0)">
    <path class="shadow" d="M0 -12 h{reach} v35 H0 Z"/>
    <path class="deck" d="M0 -17 l{reach} {0.0 - rise} v34 L0 17 Z"/>
    for plank in 1..5 {
      <path class="plank" d="M{reach * F64(plank) / 5.0} {-17.0 - rise * F64(plank) / 5.0} v34"/>
    }
    <path class="girder" d="M0 17 l{reach} {-rise}"/>
    <path class="chain" d="M{reach * 0.9} {-44.0 - rise * 0.9} v27"/>
    <path class="frame" d={frame}/>
    <path class="frame paint" d={frame}/>
    <circle class="weight" cx={-reach * 0.5} cy={-44.0 + rise * 0.5} r="4"/>
  </g>
}

view Barrier(from: Point, to: Point) {
  <line class="barrier" x1={from.x} y1={from.y} x2={to.x} y2={to.y}/>
  <line class="barrier-stripes" x1={from.x} y1={from.y} x2={to.x} y2={to.y}/>
}
