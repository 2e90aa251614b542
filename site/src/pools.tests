import test_tabs { BrowserTab, css, wait }
import ./helpers { Lockstep, click_at, in_picture, shift_at, start }
import ./moments
import ./picture/layout { Point }
import ./picture/pose { pose_of }
import ./rules/traveler { Traveler }
import ./words

with test_tabs

// Lowers Eel Bridge in front of the first boat, which then has to wait in the west pool.
fn start_with_a_boat_held() -> BrowserTab {
  tab = start()
  tab.click("Eel Bridge above")
  wait(moments.tulips_held_in_west_pool)
  tab
}

test "a tap on a boat in still water, or on its pool, drops it with its cargo and destination" {
  set_time_limit(2m)
  tab = start_with_a_boat_held()
  expect tab.count(css(".above .boat .tulips")) == 1

  tab.click(css(each(".above .boat", "[aria-label='West pool above']")))
  expect tab.count(css(".above .boat")) == 0 and tab.count(css(".below .boat .tulips")) == 1
  expect tab.is_visible("A boat of tulips in Anelos, bound for the windmill.")
  expect tab.attribute(css(".below .route polyline"), "points")
    == "286,360 286,324 286,288 286,252 286,216 286,180 286,144 286,108 286,72"
  expect tab.count(css(".splash")) == 4

  wait(1s)
  expect tab.count(css(".splash")) == 0 and tab.count(css(".boat.waiting")) == 0
}

test "a boat can be dropped straight back" {
  tab = start_with_a_boat_held()
  tab.click("West pool above")
  tab.click("West pool below")
  expect tab.is_visible("A boat of tulips in Solena, bound for the windmill.")
}

test "a tap on an empty pool drops nothing" {
  set_time_limit(2m)
  tab = start_with_a_boat_held()
  tab.click(each("West pool below", "East pool above"))
  expect tab.count(css(".above .boat .tulips")) == 1 and tab.count(css(".splash")) == 0
}

test "a boat in open water is only followed, and only until it arrives" {
  tab = start()
  wait(2s)
  tab.click(css(".above .boat"))
  expect tab.is_visible("A boat of tulips in Solena, bound for the windmill.")
  expect tab.count(css(".above .route")) == 1 and tab.count(css(".below .route")) == 0

  wait(9s)  // It has reached the windmill.
  expect tab.count(css(".route")) == 0
}

test "a followed cart's route changes when the bridges do" {
  tab = start()
  wait(2s)
  tab.click(css(".above .cart"))
  expect (tab.attribute(css(".route polyline"), "points") else "").contains("550,324")

  tab.click("Crown Bridge above")
  tab.click("Clock Bridge above")
  wait(1s)
  expect (tab.attribute(css(".route polyline"), "points") else "").contains("550,180")
}

test "a finger on one of two boats in a pool drops only that one" {
  set_time_limit(2m)
  tab = start_with_a_boat_held()
  tab.set_frame_rate(5)
  wait(moments.two_boats_held_in_west_pool - moments.tulips_held_in_west_pool)
  expect tab.count(css(".above .droppable")) == 2

  tab.tap(css(".above .boat:has(.lemons)"))
  expect tab.count(css(".above .boat .tulips")) == 1 and tab.count(css(".below .boat .lemons")) == 1
}

type Control = key | button | water

// A point near the side of a pool, where no boat covers the water.
fn open_water(pool: Pool, city: City, everyone: [Traveler]) -> Point {
  offsets = if pool == :basin {
    [(-45.0, 0.0), (45.0, 0.0)]
  } else {
    [(-40.0, -28.0), (40.0, -28.0)]
  }

  points = offsets.map(((x, y)) => layout.center(pool.middle) + Point { x, y })
  boats = everyone.filter(it => it.city == city).map(it => pose_of(it, 0.0).position)
  clear = points.first_where(point => boats.all(it => it.distance_to(point) > 33.0))
  (clear else panic("one side is clear")).seen_in(city)
}

fn drop_by(tab: BrowserTab, control: Control, pool: Pool, city: City, everyone: [Traveler]) {
  keys = if city == :above { ["1", "2", "3"] } else { ["z", "x", "c"] }
  match control {
    :key => tab.press(keys[Int(pool)])
    :button => tab.click("Drop a boat from the {pool.title} {city.name}")
    :water => click_at(tab, open_water(pool, city, everyone))
  }
}

test "each pool of each city drops its own boat, by its key, its button or its water" {
  set_time_limit(2m)
  control = each(Control.all)

  // The rules run beside the page, to say when a pool has a boat.
  var both = Lockstep(:shift(:spring_tide), 4)
  tab = both.tab
  var untried = Pool.all.flat_map(pool => City.all.map(city => (pool, city)))
  while not untried.is_empty() {
    expect not both.model.is_over()
    both.run(250ms)

    for (pool, city) in copy untried {
      id = both.model.town.first_in_pool(pool, city) else continue
      drop_by(tab, control, pool, city, both.model.town.travelers)
      expect both.model.drop_boat(id)
      boat = both.model.town.travelers.first_where(it => it.id == id) else panic("it's on the way")
      expect boat.city != city and tab.texts(css(".caption")) == [words.errand(boat)]
      untried.retain(it => it != (pool, city))
    }
  }
}

test "the third boat of a queue isn't drawn in a pool that it can't be dropped from" {
  set_time_limit(2m)
  tab = shift_at(:spring_tide, 90s, frame_rate: 4)  // Everyone has set out.

  third = ".below .boat.waiting[transform='translate(220.0 407.0)']"
  expect tab.count(css("{third} .droppable")) == 0
  hull = tab.bounding_box(css("{third} .hull"))
  expect hull.x + hull.width / 2.0 < tab.bounding_box("West pool below").x + 2.0
}

test "each pool is drawn over all of its own tiles, and reaches into no other water" {
  set_time_limit(2m)
  tab = start()
  for (pool, city) in Pool.all.flat_map(it => City.all.map(city => (it, city))) {
    box = in_picture(tab, tab.bounding_box("{pool.title} {city.name}"))
    for tile in 0..map.tile_count {
      if not map.is_passable(:boat, tile) { continue }

      // How far the tile's middle is outside the picture, whose outline is under 1 unit each way.
      middle = layout.center(tile).seen_in(city)
      across = max(box.x - middle.x, middle.x - box.x - box.width) + 1.0
      down = max(box.y - middle.y, middle.y - box.y - box.height) + 1.0
      if pool.covers(tile) {
        expect across < 0.0 and down < 0.0
      } else {
        expect across >= layout.tile_width / 2.0 or down >= layout.tile_height / 2.0
      }
    }
  }
}
