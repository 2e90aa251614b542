// The carts, the boats and what they carry. Each is drawn around the origin.
import ../rules/traveler { Cargo }
import ./layout { Point }

const hull = "M-15 -9 H7 Q17 -8 21 0 Q17 8 7 9 H-15 Q-19 8 -19 0 Q-19 -8 -15 -9 Z"

pub view Boat(cargo: Cargo, degrees: F64) {
  <g transform="translate(0 3) rotate({degrees})">
    <path class="wake" d="M18 -7 Q0 -15 -29 -12 M18 7 Q0 15 -29 12 M-23 -3 h-9 M-23 3 h-6"/>
    <path class="keel" d={hull}/>
  </g>
  <g transform="rotate({degrees})">
    <path class="hull" d={hull}/>
    <rect class="cabin" x="-16" y="-5" width="6" height="10" rx="1.5"/>
  </g>
  <g transform="translate(0 4)"><Load cargo={cargo}/></g>
}

pub view Cart(cargo: Cargo, heading: Point) {
  if heading.x.abs() >= heading.y.abs() {
    <g transform="scale({if heading.x < 0.0 { -1 } else { 1 }} 1)"><CartSide cargo={cargo}/></g>
  } else if heading.y > 0.0 {
    <g transform="translate(0 -5)"><WagonEnd cargo={cargo}/></g>
    <g transform="translate(0 8)"><HorseEnd/></g>
  } else {
    <g transform="translate(0 -10)"><HorseEnd/></g>
    <g transform="translate(0 6)"><WagonEnd cargo={cargo}/></g>
  }
}

view CartSide(cargo: Cargo) {
  <ellipse class="shadow" cy="7" rx="19" ry="2.5"/>
  <path class="legs" d="M4 -2 l-2 8 M6 -2 l1 8 M12 -2 l-1 8 M13 -2 l3 8"/>
  <path
    class="horse"
    d="M2 -4 q0 -5 5 -5 h4 l3 -8 l2 2 l6 5 l-2 2 l-4 -2 l-1 7 q0 3 -4 3 H6 q-4 0 -4 -4 Z"
  />
  <g transform="translate(-10 -7)"><Load cargo={cargo}/></g>
  <path class="wagon" d="M-20 -8 H0 l-2 9 H-18 Z M-1 -3 l12 -3"/>
  <circle class="wheel" cx="-10" cy="2" r="5"/>
  <path class="spokes" d="M-15 2 h10 M-10 -3 v10"/>
}

view WagonEnd(cargo: Cargo) {
  <ellipse class="shadow" cy="7" rx="11" ry="3"/>
  <path class="wheel" d="M-9 -2 v10 M9 -2 v10"/>
  <g transform="translate(0 -5)"><Load cargo={cargo}/></g>
  <path class="wagon" d="M-9 -6 H9 l-2 10 H-7 Z"/>
}

view HorseEnd() {
  <path class="legs" d="M-2.5 0 v8 M2.5 0 v8"/>
  <path class="horse" d="M-3 -16 l3 2 l3 -2 v8 q5 10 -3 10 q-8 0 -3 -10 Z"/>
}

// A load stands on the origin, and is about 18 wide.
view Load(cargo: Cargo) {
  <g class="load {cargo.name}">
    match cargo {
      :lemons | :pearls => {
        <circle cx="-4.2" cy="-3.5" r="4"/>
        <circle cx="4.2" cy="-3.5" r="4"/>
        <circle cy="-9" r="4"/>
      }
      :tulips => {
        <path class="stems" d="M-2 0 l-3 -6 M0 0 v-9 M2 0 l3 -6"/>
        for (x, y) in [(-9, -11), (3, -11), (-3, -14)] key x {
          <path d="M{x} {y} l3 2 l3 -2 v4 a3 3 0 0 1 -6 0 Z"/>
        }
      }
      :timber => <path d="M-9 0 v-4 h18 v4 Z M-8 -4 v-4 h16 v4 Z M-6 -8 v-4 h12 v4 Z"/>
      :lanterns => <path d="M-7 0 q-5 -5 0 -10 h4 q5 5 0 10 Z M2 0 q-6 -7 0 -14 h4 q6 7 0 14 Z"/>
      :ink => <path d="M-8 0 v-7 l2 -2 v-3 h3 v3 l2 2 v7 Z M1 0 v-9 l2 -2 v-3 h3 v3 l2 2 v9 Z"/>
    }
  </g>
}
