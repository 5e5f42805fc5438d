// Decides which junction a new flake goes on, given where someone has clicked.
import ./dish { Dish, NoRoom }
import ./figure { Figure }
import ./geometry { Point, Segment, distance }
import ./outlook { Outlook }

// A new flake appears no further than this from a click.
const longest_sidestep = 60.0
const flake_radius = 22.0

// Whether a junction is drawn within 6 mm of a click, with no barrier or fence between the click
// and either where it's drawn or where it rests.
pub spec fn is_where_clicked(dish: Dish, figure: Figure, junction: Size, click: Point) -> Bool {
  distance(figure.place(junction), click) <= 60.0
    and every end in [figure.place(junction), figure.resting_place(junction)] {
      way = Segment { start: click, end }
      not dish.agar.has_barrier_across(way) and every _, fence in dish.fences.standing {
        every line in fence.lines { not line.crosses(way) }
      }
    }
}

pub fn find(dish: Dish, figure: Figure, click: Point) -> Size {
  nearest_fit(dish, figure, click) else fail why_none_fits(dish, figure, click)
}

// The junction that's drawn nearest to the click, among those that are on its side of every
// barrier and fence, both now and at rest. One that's hard against a fence is a last resort, since
// all of its tracks may be shut.
fn nearest_fit(dish: Dish, figure: Figure, click: Point) -> Size? {
  claim if result is some(junction) { is_where_clicked(dish, figure, junction, click) }

  outlook = Outlook(click, dish.agar, dish.fences)
  nearest_first = List
    .filled_by(dish.web.junction_count, junction => Size(junction))
    .sorted_by(junction => distance(figure.place(junction), click))

  for radius in [flake_radius, 0.0] {
    for junction in nearest_first {
      (drawn, resting) = (figure.place(junction), figure.resting_place(junction))
      is_fit = distance(drawn, click) <= longest_sidestep
        and [drawn, resting].all(end => outlook.shows(end, radius: radius))

      if is_fit { return junction }
    }
  }

  none
}

fn why_none_fits(dish: Dish, figure: Figure, click: Point) -> NoRoom {
  var settled = copy figure
  settled.settle(dish)
  if nearest_fit(dish, settled, click) is not none { return :stretched }
  if dish.fences.standing.is_empty() { :out_of_reach } else { :hemmed_in }
}
