// A drawbridge, drawn from the middle of its deck.
import math { pi }
import ../rules/map { City }
import ../rules/pair { Lift, Pair, swing_ticks }

const leaf_length = 30.0
const steepest_degrees = 72.0

pub view Drawbridge(linked: Pair, city: City) {
  if not linked.admits(:boat, city) {
    <path class="buoys" d="M-22 -23 h45 M-22 27 h45"/>
    <path class="buoys red" d="M-22 -23 h45 M-22 27 h45"/>
  }
  for side in [1, -1] {
    <g transform="scale({side} 1)">
      <Leaf lift={linked.lift(city)}/>
      if not linked.admits(:cart, city) {
        <path class="gate" d="M-40 -18 v36"/>
        <path class="gate red" d="M-40 -18 v36"/>
      }
    </g>
  }
}

// The left leaf, with the post and the balance beam that it hangs from.
view Leaf(lift: Lift) {
  angle = steepest_degrees * pi / 180.0 * F64(lift) / F64(swing_ticks)
  reach = (leaf_length * angle.cos()).round_to(1)
  rise = (leaf_length * angle.sin()).round_to(1)
  frame = "M0 -17 V-40 m{-reach * 0.5} {rise * 0.5} l{reach * 1.4} {-rise * 1.4}"

  <g transform="translate({-leaf_length} 0)">
    <path class="shadow" d="M0 -12 h{reach} v35 H0 Z"/>
    <path class="deck" d="M0 -17 l{reach} {0.0 - rise} v34 L0 17 Z"/>
    for plank in 1..5 {
      <path class="plank" d="M{reach * F64(plank) / 5.0} {-17.0 - rise * F64(plank) / 5.0} v34"/>
    }
    <path class="girder" d="M0 17 l{reach} {-rise}"/>
    <path class="chain" d="M{reach * 0.9} {-40.0 - rise * 0.9} v27"/>
    <path class="frame" d={frame}/>
    <path class="frame paint" d={frame}/>
    <circle class="weight" cx={-reach * 0.5} cy={-40.0 + rise * 0.5} r="4"/>
  </g>
}
