// All that never moves. It's an <svg> of its own, so that the browser paints it just once.
import ../rules/map { City, Pool }
import ./houses { Houses }
import ./landmarks { Landmarks }
import ./layout { height, waterline, width }

// The left and right banks of each island.
const islands = [(0, 258), (314, 522), (578, 786), (842, 1100)]

const trees = [
  (16, 232), (58, 226), (150, 228), (200, 224), (242, 250), (242, 286), (330, 250), (328, 286),
  (378, 226), (456, 228), (486, 296),
]

pub view Scenery() {
  <svg class="scenery" viewBox="0 0 {width} {height}" aria-hidden="true">
    for city in City.all {
      <g class="city {city.name}" transform={layout.flip_for(city)}>
        <Sky city={city}/>
        <Ground city={city}/>
        <Landmarks/>
        for index, (x, y) in trees key index {
          <Tree x={x} y={y}/>
          <Tree x={1100 - x} y={y}/>
        }
        <Houses/>
        for x in [40, 180, 366, 470, 630, 734, 920, 1060] { <Lamp x={x}/> }
      </g>
    }
    <path class="waterline" d="M0 {waterline} H{width}"/>
  </svg>
}

view Sky(city: City) {
  <linearGradient id="sky-{city.name}" x2="0" y2="1">
    <stop class="zenith"/>
    <stop class="horizon" offset="1"/>
  </linearGradient>
  <rect class="sky" width={width} height="100"/>
  if city == :above {
    <circle class="halo" cx="960" cy="40" r="34"/>
    <circle class="sun" cx="960" cy="40" r="21"/>
    for x in [60, 400, 660] {
      <path
        class="cloud"
        d="M{x} {30 + x % 14} a9 9 0 0 1 13 -8 a14 14 0 0 1 26 -2 a10 10 0 0 1 19 10 Z"
      />
    }
  } else {
    <circle class="halo" cx="960" cy="34" r="28"/>
    <path class="sun" d="M966 18 a17 17 0 1 0 0 32 a19 19 0 0 1 0 -32 Z"/>
    for star in 1..60 {
      <circle
        class="sun"
        cx={star * 397 % 1100}
        cy={4 + star * star * 7 % 62}
        r={0.7 + F64(star % 3) * 0.3}
      />
    }
  }
  <path class="skyline" d={skyline()}/>
}

fn skyline() -> Text {
  stretch = "h14 v-12 l9 -9 l9 9 v6 h16 v-12 h6 l5 -24 l5 24 h6 v18 h18 v-8 l12 -8 l12 8 v4 h10"
    + " v-6 a13 15 0 0 1 26 0 v10 h20 v-14 h7 v-6 h8 v6 h7 v14"
  "M0 100 V84 {stretch.repeat(6)} V100 Z"
}

view Ground(city: City) {
  basin = layout.center(Pool.basin.middle)

  <linearGradient id="harbor-{city.name}" x2="0" y2="1">
    <stop class="shallows"/>
    <stop class="deeps" offset="1"/>
  </linearGradient>
  <pattern id="cobbles-{city.name}" width="34" height="18" patternUnits="userSpaceOnUse">
    <rect class="paving" x="-1" y="-1" width="36" height="20"/>
    <path class="cobble" d="M3 4 h4 m5 0 h3 M20 13 h4 m5 0 h2"/>
  </pattern>
  <rect class="water" y="90" width={width} height="272"/>
  <rect class="harbor" y="360" width={width} height={waterline - 359.5}/>
  for (left, right) in islands key left {
    <rect class="quay" x={left} y="346" width={right - left} height="12"/>
    <path class="masonry" d="M{left} 353 H{right}"/>
    <rect class="land" x={left} y="92" width={right - left} height="256"/>
  }
  <ellipse class="water basin" cx={basin.x} cy={basin.y} rx="58" ry="46"/>
  <rect class="water" x={basin.x - 27.0} y="198" width="54" height="108"/>
  for (left, right) in islands key left {
    <path class="street" d="M{left} 180 H{right} M{left} 324 H{right}"/>
  }
  <path class="street" d="M110 180 V324 M418 180 V324 M682 180 V324 M990 180 V324"/>
  for ripple in 0..36 {
    <path
      class="ripple"
      d="M{ripple * 283 % 1100} {368 + ripple * 23 % 54} h{12 + ripple % 4 * 7}"
    />
  }
}

view Tree(x: Int, y: Int) {
  <g transform="translate({x} {y})">
    <path class="trunk" d="M0 0 v-10"/>
    <circle class="leaves" cy="-16" r="10"/>
    <circle class="leaves bright" cx="2" cy="-19" r="6"/>
  </g>
}

view Lamp(x: Int) {
  <g transform="translate({x} 348)">
    <circle class="lamplight" cy="-12" r="20"/>
    <circle class="lamplight" cy="-12" r="10"/>
    <path class="lamp-gleam" d="M-8 16 h16 m-13 6 h10 m-7 6 h4"/>
    <path class="trunk" d="M0 0 v-10"/>
    <circle class="lamp" cy="-12" r="3"/>
  </g>
}
