// What the lens shows of one junction.
import ./dish { Dish }
import ./figure { Figure }

pub type Current = inward | outward | still | cut

// One vein as it leaves the junction, at `degrees` clockwise from the right.
pub data Spoke { key id: Size, degrees: F64, width: F64, current: Current }

pub fn spokes(dish: Dish, figure: Figure, junction: Size) -> List<Spoke> {
  dish.agar.exits[junction].filter_map(exit => {
    if dish.web.veins[exit.id].state == :vacant { return none }
    heading = figure.place(exit.to) - figure.place(junction)
    some(Spoke {
      id: exit.id,
      degrees: heading.y.atan2(heading.x).to_degrees(),
      width: figure.strand(dish, exit.id).width,
      current: current(dish, exit.id, junction),
    })
  })
}

fn current(dish: Dish, id: Size, junction: Size) -> Current {
  vein = dish.web.veins[id]
  if vein.state == :cut { return :cut }
  amount = dish.web.flows[id].toward(vein, junction)
  if amount > 0 { :inward } else if amount < 0 { :outward } else { :still }
}

// The junction whose third thickest vein is thickest, of those that no flake hides.
pub fn stoutest_fork(dish: Dish) -> Size {
  var best: Size = 0, best_girth = 0.0
  for junction, exits in dish.agar.exits {
    if dish.has_flake_near(junction) { continue }
    girths = exits.map(exit => dish.girth(exit.id)).sorted().reversed()
    if girths.get(2) is some(third) and third > best_girth {
      (best, best_girth) = (junction, third)
    }
  }

  best
}
