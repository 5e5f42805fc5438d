// The rule of growth: a vein's wall remembers its recent flow, and widens or narrows to suit it.

// A girth is a width in ten-thousandths of a millimeter.
pub const thinnest = 500
pub const thickest = 15_000

pub type Girth = Int where thinnest <= it <= thickest

// A wall can't tell one torrent from another above this many picoliters a second.
pub const most_traffic = 100_000_000

pub type Traffic = Int where 0 <= it <= most_traffic

// These are all in ticks. A wall grows faster than it shrinks, so that a detour opens before the
// old route has gone.
const memory = 50
const growing_time = 36
const shrinking_time = 90

pub data Wall { girth: Girth = thinnest, recent_flow: Traffic = 0 }

// The flow that keeps a vein at this girth. It goes by the cube, as in Murray's law for blood
// vessels.
pub fn upkeep(girth: Girth) -> Traffic {
  claim result > 0

  girth * girth * girth / 1_000_000
}

// The wall one tick later, if `traffic` flows through it meanwhile.
pub fn Wall.adapted(self, traffic: Traffic) -> Wall {
  // The recent flow moves toward the present one, and never past it.
  claim if traffic > @recent_flow { @recent_flow < result.recent_flow <= traffic }
  claim if traffic < @recent_flow { traffic <= result.recent_flow < @recent_flow }
  claim if traffic == @recent_flow { result.recent_flow == traffic }

  // A busy vein thickens and an idle one thins, until it reaches a limit, and no others do.
  claim (result.girth > @girth) == (result.recent_flow > upkeep(@girth) and @girth < thickest)
  claim (result.girth < @girth) == (result.recent_flow < upkeep(@girth) and @girth > thinnest)

  recent_flow = remembered(@recent_flow, traffic)
  Wall { girth: regrown(@girth, recent_flow), recent_flow }
}

fn remembered(recent: Traffic, traffic: Traffic) -> Traffic {
  if traffic > recent {
    recent + (traffic - recent).ceil_div(memory)
  } else {
    recent - (recent - traffic).ceil_div(memory)
  }
}

// The further the recent flow is from the upkeep, the faster the girth changes.
fn regrown(girth: Girth, recent: Traffic) -> Girth {
  needed = upkeep(girth)
  urge = girth * (recent - needed).abs() / (recent + needed)
  if recent > needed { return min(girth + 1 + urge / growing_time, thickest) }
  if recent < needed { return max(girth - 1 - urge / shrinking_time, thinnest) }
  girth
}

// However the upkeep is tuned, no vein can stay thick on nothing, and none is punished for work.
pub proof fn growth_is_earned(wall: Wall, less: Traffic, more: Traffic) {
  require less <= more
  claim if wall.recent_flow == 0 and wall.girth > thinnest { wall.adapted(0).girth < wall.girth }
  claim if wall.adapted(less).girth > wall.girth { wall.adapted(more).girth > wall.girth }
  claim if wall.adapted(more).girth < wall.girth { wall.adapted(less).girth < wall.girth }
}
