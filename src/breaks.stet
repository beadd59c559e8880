// Where a main lot that may stack would rather give way to the other lots. Like the rest of the
// search's taste, no rule depends on it.
//
// Waiting until a run or a stack is at its limit usually fails, since every column's stack gets
// there in the same row. So the breaks are staggered. Each row has one in every `period` places,
// and each of `period` rows in turn starts them at a different position, which breaks every column
// as often.
import random { Rng }
import ./job { Room, max_tiles }

pub type Breaks { is_break: List<Bool> }  // For each place.

pub type Quota = Int where 0 <= it <= max_tiles

pub type Spacing =
  | close  // Staggered, and close enough for both limits.
  | wide  // Staggered, but they may only suit the looser limit, and leave the other to the search.
  | late  // Only at the limits. That can take the fewest, in a room that's not much larger.
  | checkered  // In every other place, which suits a next largest lot that needs nearly half.

pub fn Breaks.new(room: Room, spacing: Spacing, edit rng: Rng) -> Breaks {
  var periods = List<Int>()  // For each limit that the room is large enough to reach.
  if room.max_run < room.tiles_per_row { periods.push(room.max_run + 1) }
  if room.max_stack < room.rows { periods.push(room.max_stack + 1) }
  (some(shortest), some(longest)) =
    (periods.min(), periods.max()) else return breaks_where(room, (_, _) => false)

  match spacing {
    :close => staggered(room, shortest, edit rng)
    :wide => staggered(room, rng.between(shortest, longest), edit rng)
    :checkered => staggered(room, 2, edit rng)
    :late => breaks_where(room, (row, position) => {
      (position + 1) % (room.max_run + 1) == 0 or (row + 1) % (room.max_stack + 1) == 0
    })
  }
}

fn staggered(room: Room, period: Int, edit rng: Rng) -> Breaks {
  starts = scrambled(period, edit rng)
  breaks_where(room, (row, position) => position % period == starts[row % period])
}

fn breaks_where(room: Room, is_break: fn(Int, Int) -> Bool) -> Breaks {
  width = room.tiles_per_row
  Breaks { is_break: List.filled_by(room.area(), place => is_break(place / width, place % width)) }
}

// The numbers below `size`, in an order where any stretch has both low and high ones. Stepping by
// the golden ratio does that, and a little chance keeps the breaks from lining up.
fn scrambled(size: Int, edit rng: Rng) -> List<Int> {
  offset = rng.float()
  keys = List.filled_by(size, at => {
    key = offset + 0.618034 * F64(at) + 3.0 * rng.float() / F64(size)
    key - key.floor()
  })

  var numbers = List.filled(size, 0)
  for number, at in List.filled_by(size, at => at).sorted_by(at => keys[at]) {
    numbers[at] = number
  }

  numbers
}

pub fn Breaks.places_left(self) -> Int { @is_break.count(is_break => not is_break) }

// At each place but a break, the main lot is wanted if it has laid fewer tiles than this. To finish
// at `target`, it also skips one place, picked by chance, in each of several equal stretches.
pub fn Breaks.quotas(self, target: Int, edit rng: Rng) -> List<Quota?> {
  places = @places_left()
  skips = places - target
  var is_skipped = List.filled(places, false)
  for skip in 0..skips {
    is_skipped[rng.between(skip * places / skips, (skip + 1) * places / skips - 1)] = true
  }

  var quotas = List<Quota?>(), passed = 0, laid = 0
  for is_break in @is_break {
    if not is_break {
      if not is_skipped[passed] { laid += 1 }
      passed += 1
    }

    quotas.push(if is_break { none } else { Quota(laid) })
  }

  quotas
}
