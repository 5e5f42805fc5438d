import test_tabs { css }
import ./geometry { point }
import ./helpers/dishes { twin, two_flakes, vein_at, widest_trunk }
import ./helpers/page { click_at, drag_pointer, middle_of, open_paused, reading }

test "along a trunk, the fluid comes in on one side and goes out on the other" {
  var dish = two_flakes()
  (west, east) = (vein_at(dish, -15.0, 0.0), vein_at(dish, 15.0, 0.0))
  while dish.web.flows[west].at_to < 500_000 { dish.tick() }
  dish.cut([vein_at(dish, 0.0, 15.0)])
  seen = spokes(dish, Figure(dish), dish.agar.nearest_junction(point(0.0, 0.0)))
  expect seen.size == 4
  expect seen.any(s => s.id == west and s.current == :inward and s.degrees.abs() > 170.0)
  expect seen.any(s => s.id == east and s.current == :outward and s.degrees.abs() < 10.0)
  expect seen.any(s => s.current == :cut and s.degrees.is_near(90.0, 25.0))
}

test "the lens reads the junction that's clicked, and nothing once that's cut out" with test_tabs {
  set_time_limit(2m)
  (tab, lab) = (open_paused(), twin())
  junction = lab.dish.web.veins[widest_trunk(lab)].to
  var arriving = List<Int>()
  for id, vein in lab.dish.web.veins {
    if vein.to == junction { arriving.push(lab.dish.web.flows[id].at_to) }
    if vein.from == junction { arriving.push(-lab.dish.web.flows[id].at_from) }
  }

  expected = "{(F64(arriving.sum(amount => max(amount, 0))) / 1000.0).to_fixed(1)} nL/s"
  place = lab.figure.place(junction)
  tab.click("Look")
  drag_pointer(tab, point(0.0, 400.0), place)
  expect tab.texts(css(".lens dd")) == [expected, expected] and expected != "0.0 nL/s"
  expect tab.count(css(".arrow .inward")) == arriving.count(amount => amount > 0)
  expect tab.count(css(".arrow .outward")) == arriving.count(amount => amount < 0)

  tab.click("Cut")
  drag_pointer(tab, place - 3.0, place + 3.0)
  expect tab.texts(css(".lens dd")) == ["0.0 nL/s", "0.0 nL/s"]
  expect tab.count(css(".arrow path")) == 0 and tab.count(css(".vein.cut")) == arriving.size
}

test "each of the lens's arrows lies on the vein that it stands for" with test_tabs {
  set_time_limit(2m)
  (tab, lab) = (open_paused(), twin())
  center = middle_of(tab.bounding_box(css(".lens svg")))
  seen = spokes(lab.dish, lab.figure, lab.watched)
  for current in [Current.inward, :outward] {
    arrows = tab.bounding_boxes(css(".arrow .{current.name}"))
    for index, spoke in seen.filter(one => one.current == current) {
      along_vein = lab.figure.strand(lab.dish, spoke.id).middle - lab.figure.place(lab.watched)
      to_arrow = middle_of(arrows[index]) - center
      expect along_vein.normalize_or_zero().dot(to_arrow.normalize_or_zero()) > 0.9
    }
  }
}

test "the lens follows a dab at once, on the web or on bare agar" with test_tabs {
  set_time_limit(2m)
  tab = open_paused()
  tab.click("Dab")
  click_at(tab, point(0.0, 320.0))
  on_web = tab.texts(css(".lens dd"))
  expect reading(tab, "pieces") == "1 piece" and on_web[0] == on_web[1]

  tab.click("Blank")
  tab.click("Look")
  click_at(tab, point(-350.0, 0.0))
  expect tab.count(css(".lens .vein")) == 0 and reading(tab, "entering") == "0.0 nL/s"
  tab.click("Dab")
  click_at(tab, point(-350.0, 0.0))
  expect tab.count(css(".lens .vein")) >= 2
  on_patch = tab.texts(css(".lens dd"))
  expect on_patch[0] == on_patch[1] and on_patch[0] != "0.0 nL/s"
}
