// Why a dab makes at most one more piece.
part of dish

// Whether these are the junctions that a search found, along the tracks that a patch may cover.
spec fn Dish.is_search_for(self, patch: Patch, reached: [Size]) -> Bool {
  reached.size > 0
    and reached[0] == patch.start
    and (every junction in reached { junction < @agar.exits.size })
    and (every later in 1..reached.size {
      any earlier in 0..later {
        any exit in @agar.exits[reached[earlier]] {
          @may_cover(patch, exit.id) and exit.to == reached[later]
        }
      }
    })
    and every junction in reached {
      every exit in @agar.exits[junction] { not @may_cover(patch, exit.id) or reached.has(exit.to) }
    }
}

proof fn a_patch_is_one_piece(before: Dish, after: Web, patch: Patch, reached: [Size]) {
  require before.is_search_for(patch, reached) and after.veins.size == before.web.veins.size
  require every id, vein in before.web.veins {
    is_covered = before.may_cover(patch, id) and reached.has(vein.from)
    after.veins[id] == if is_covered { Vein { ..vein, state: :living } } else { vein }
  }

  claim every junction in reached { are_joined(after.veins, patch.start, junction) }
  claim after.pieces.heads.size <= before.web.pieces.heads.size + 1

  // A track with one end in the patch has both there.
  prove every id, vein in before.web.veins {
    if before.may_cover(patch, id) { reached.has(vein.from) == reached.has(vein.to) }
  }

  // So the search only went along veins that are now living.
  prove every junction in reached {
    every exit in before.agar.exits[junction] {
      if before.may_cover(patch, exit.id) { after.veins[exit.id].state == :living }
    }
  }

  a_search_follows_walks(before.agar, after.veins, reached, reached.size)
  count = before.web.pieces.heads.size
  wholeness.the_heads_are_enough(before.web.veins, before.web.pieces.heads)
  wholeness.dabbing(before.web.veins, after.veins, patch.start, count)
  wholeness.no_fewer_are_enough(after.veins, after.pieces.heads, count + 1)
}
