// What a search of the agar's tracks shows about walks along veins.
part of agar

// If `reached_from` only went along living veins, they join its start to all that it reached.
pub proof fn a_search_follows_walks(agar: Agar, veins: [Vein], reached: [Size], count: Int) {
  require agar.underlies(veins) and 1 <= count <= reached.size
  require every later in 1..reached.size {
    any earlier in 0..later {
      reached[earlier] < agar.exits.size and any exit in agar.exits[reached[earlier]] {
        veins[exit.id].state == :living and exit.to == reached[later]
      }
    }
  }

  claim every at in 0..count { are_joined(veins, reached[0], reached[at]) }

  walks_combine(veins)
  living_veins_join(veins)
  if count > 1 { a_search_follows_walks(agar, veins, reached, count - 1) }
}
