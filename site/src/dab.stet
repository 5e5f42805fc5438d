// Puts a patch of fresh slime down in a dish. Where it goes is decided in foothold.stet.
part of dish

// A dab only reaches 1 cm, and its veins are drawn a little off their tracks.
const dab_radius = 85.0

// A patch lies around the `press`, and spreads out from the `start` junction. It keeps off the
// `scratched` tracks. Not all of those are cut, since a vein may have come to rest across a scratch
// after the blade went by.
pub data Patch { press: Point, start: Size, scratched: List<Size> = [] }

// Whether a track is open to slime, and within reach of a dab that's pressed at this place.
pub fn Dish.suits_dab(self, press: Point, id: Size) -> Bool {
  vein = @web.veins[id]
  vein.state != :cut
    and not @fences.shut(id)
    and [vein.from, vein.to].all(end => distance(@agar.places[end], press) <= dab_radius)
}

fn Dish.may_cover(self, patch: Patch, id: Size) -> Bool {
  @suits_dab(patch.press, id) and not patch.scratched.has(id)
}

// Every vein that lived is still there and as wide, and so is each flake, fence and wound.
pub spec fn Dish.has_lost_nothing_of(self, before: Dish) -> Bool {
  identical(@flakes, before.flakes)
    and identical(@fences, before.fences)
    and @web.veins.size == before.web.veins.size
    and (every id in 0..@web.veins.size { @ticks_to_heal(id) == before.ticks_to_heal(id) })
    and every id, vein in before.web.veins {
      vein.state != :living
        or (@web.veins[id] == vein
          and @web.walls[id] == before.web.walls[id]
          and identical(@fills.get(id), before.fills.get(id)))
    }
}

// Returns the veins that are new.
pub fn Dish.dab(edit self, patch: Patch) -> List<Size> {
  claim @has_lost_nothing_of(old self)
  claim if result.is_empty() { identical(self, old self) }
  claim @web.piece_count() <= old @web.piece_count() + 1

  // The new veins are the thinnest of threads, and there are no others.
  claim every id, vein in old @web.veins {
    if result.has(id) {
      vein.state == :vacant and @web.veins[id].state == :living and @web.walls[id].girth == thinnest
    } else {
      @web.veins[id] == vein
    }
  }

  // They're all in one piece, and nothing that the patch may cover is left bare where it starts.
  claim every id in result { are_joined(@web.veins, patch.start, @web.veins[id].from) }
  claim every id, vein in old @web.veins {
    if vein.touches(patch.start) and (old self).may_cover(patch, id) {
      @web.veins[id].state == :living
    }
  }

  reached = @agar.reached_from(patch.start, id => @may_cover(patch, id))
  fresh = List.filled_by(@web.veins.size, id => Size(id)).filter(id => {
    @web.veins[id].state == :vacant and @may_cover(patch, id) and reached.has(@web.veins[id].from)
  })

  if fresh.is_empty() { return fresh }
  @web.rewire(List.filled_by(@web.veins.size, id => {
    if fresh.has(id) { State.living } else { @web.veins[id].state }
  }))

  proof a_patch_is_one_piece(old self, @web, patch, reached)
  @freshen(fresh)
  @web.reroute(@solved_flows())
  fresh
}

// A track may still have the fill and the tube of a trunk that a fence has just ended.
fn Dish.freshen(edit self, ids: [Size]) {
  for id in ids {
    @fills[id] = 1.0
    for end in [@web.veins[id].from, @web.veins[id].to] {
      @vigors[end] = max(@vigors[end], fresh_vigor)
    }
  }

  tubes = @next_tubes()
  for id in ids { @tubes[id] = tubes[id] }
}
