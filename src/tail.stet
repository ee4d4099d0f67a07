// The curve beyond the outermost percentile.
import ./numbers { Positive, compound_256, fourth_root, root_256 }
import ./statement { TailStyle }

// A value's rarity says how many times less likely it is to be passed than the tail's start is.
pub type Rarity = F64 where 1.0 <= it <= 1e17

// The distance to a hard limit, in units of a tail's scale. A limit that's farther than this can't
// change a draw's digits, so the tail needn't bend for it.
pub const farthest_reach = 1e30

pub type Reach = F64 where 1.0 <= it <= farthest_reach

// Every style starts with the same slope, `scale`, so a style only changes the far values.
pub data Tail { style: TailStyle, scale: Positive, reach: Reach? }

// How far from the tail's start the value with this rarity is.
pub fn Tail.distance(self, rarity: Rarity) -> F64 {
  free = free_distance(@style, rarity)
  @scale * if @reach is some(reach) { bend(free, reach) } else { free }
}

fn free_distance(style: TailStyle, rarity: Rarity) -> F64 {
  match style {
    :light => 2.0 * ((1.0 + log_of(rarity)).sqrt() - 1.0)
    :medium => log_of(rarity)
    :heavy => 4.0 * (fourth_root(rarity) - 1.0)
  }
}

// About ln(rarity).
fn log_of(rarity: Rarity) -> F64 { 256.0 * (root_256(rarity) - 1.0) }

// About reach * (1 - exp(-distance / reach)). It leaves short distances alone and eases long ones
// up to the limit, where cutting them off would pile draws onto it.
fn bend(distance: F64, reach: Reach) -> F64 {
  if distance <= 0.0 { return 0.0 }
  reach / (1.0 + 1.0 / compound_256(distance / reach / 256.0))
}

// Undoes `distance`. It's infinite at or beyond a hard limit.
pub fn Tail.rarity_at(self, distance: F64) -> F64 {
  var free = distance / @scale
  if @reach is some(reach) {
    if free >= reach { return F64.infinity() }
    free = 256.0 * reach * (-(-free / reach).log1p() / 256.0).expm1()
  }

  match @style {
    :light => 1.0 + compound_256((free + free * free / 4.0) / 256.0)
    :medium => 1.0 + compound_256(free / 256.0)
    :heavy => (1.0 + free / 4.0).powi(4)
  }
}
