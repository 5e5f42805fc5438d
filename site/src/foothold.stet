// Decides where a dab's patch goes, when barriers, fences and wounds divide the agar around it.
import ./dish { Dish, Patch }
import ./figure { Figure }
import ./geometry { Point, Segment, distance }
import ./outlook { Outlook }
import ./wounds { Scratch }

// Fewer bare tracks than this are only strays at the edge of a dab's reach.
const least_room = 3

// A track that suits the dab, and its point that's `nearest` to the press.
data Sight { id: Size, nearest: Point, is_beyond_scratch: Bool }

// A patch starts on the nearest track that suits it, on the same side of every barrier and fence,
// and of every scratch too if it can be.
pub fn find(dish: Dish, figure: Figure, scratches: [Scratch], place: Point) -> Patch? {
  var sights = List<Sight>(), scratched = List<Size>()
  for id, track in dish.fences.tracks {
    // Both shores are in sight from right on the coast.
    if not dish.suits_dab(place, id) or dish.agar.has_sea_at(track.start) { continue }

    // A blade cuts veins where they're drawn, so a track's own line may be on the other side.
    bed = figure.bed(dish, id)
    if scratches.any(scratch => bed.crosses(scratch.line)) {
      scratched.push(id)
      continue
    }

    way = Segment { start: place, end: bed.middle }
    sights.push(Sight {
      id,
      nearest: track.nearest_to(place),
      is_beyond_scratch: scratches.any(scratch => scratch.line.crosses(way)),
    })
  }

  sights.sort_by(sight => (sight.is_beyond_scratch, distance(place, sight.nearest)))
  outlook = Outlook(place, dish.agar, dish.fences)
  var best = try sights.first_where(sight => outlook.shows(sight.nearest))

  // Wounds can leave that track on a mere scrap, so it gives way to more room in plain view.
  var room_to_beat = max(room_in(dish, best.plot(dish, sights)), least_room - 1)
  for sight in sights {
    plot = sight.plot(dish, sights)
    if room_in(dish, plot) > room_to_beat
        and plot.all(one => not one.is_beyond_scratch and outlook.shows(one.nearest)) {
      (best, room_to_beat) = (sight, room_in(dish, plot))
    }
  }

  Patch { press: place, start: dish.web.veins[best.id].from, scratched }
}

// All the tracks that a patch would cover, if it spread from this one.
fn Sight.plot(self, dish: Dish, sights: [Sight]) -> List<Sight> {
  reached = dish.agar.reached_from(dish.web.veins[@id].from, id => sights.any(one => one.id == id))
  sights.filter(one => reached.has(dish.web.veins[one.id].from))
}

fn room_in(dish: Dish, plot: [Sight]) -> Int {
  plot.count(one => dish.web.veins[one.id].state == :vacant)
}
