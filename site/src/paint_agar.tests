import test_tabs { BrowserTab, css, wait }
import ./geometry { distance, in_dish, point }
import ./helpers/page { move_to, open_paused, pixel }

fn film_opacity(tab: BrowserTab, place: Point) -> Int {
  at = pixel(tab, place)
  tab.color_at(css("#film"), at.x, at.y).a
}

test "slime that's dragged to the right rim glows there, and not at the left one" with test_tabs {
  set_time_limit(2m)
  tab = open_paused()
  (left, right) = (point(-492.0, 75.0), point(492.0, 60.0))
  move_to(tab, point(400.0, 60.0))
  faint = film_opacity(tab, right)
  tab.pointer_down()
  move_to(tab, right)
  wait(500ms)
  expect film_opacity(tab, right) > faint and film_opacity(tab, left) == 0
}

test "a vein glows just around itself, more when it's fuller, and only while it lives" (
  x: i8,
  y: i8,
) {
  place = in_dish(point(F64(x), F64(y)) * 5.0)
  living = Strand { start: place, middle: place, end: place, width: 4.0 }
  (dim, bright) = (film_glow([living], [0.8]), film_glow([living], [1.3]))
  cell_size = 2.0 * dish_radius / F64(film_cells)
  for i, amount in bright {
    center = (point(F64(i % film_cells), F64(i / film_cells)) + 0.5) * cell_size - dish_radius
    if distance(center, place) < 25.0 { expect amount > dim[i] > 0.0 }
    if distance(center, place) > 50.0 { expect amount == 0.0 }
  }

  expect film_glow([Strand { ..living, width: 0.0 }], [1.3]).all(amount => amount == 0.0)
}
