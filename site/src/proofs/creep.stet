// These turn what the code finds among the agar's exits into facts about walks along veins.
part of creep

proof fn a_sprout_has_a_parent(agar: Agar, veins: [Vein], states: [State], id: Int, count: Int) {
  require agar.underlies(veins) and 0 <= id < states.size == veins.size and states[id] == :vacant
  require any end in [veins[id].from, veins[id].to] {
    agar.exits[end].count(exit => states[exit.id] == :living) > 0
  }

  require has_at_most_pieces(with_states(veins, states), count)
  claim has_at_most_pieces(with_states(veins, states.with_item_at(id, :living)), count)

  wholeness.sprouting(
    with_states(veins, states),
    with_states(veins, states.with_item_at(id, :living)),
    id,
    count,
  )
}
