// The search's taste: which lot it would rather lay in each place. No rule depends on this module,
// which only decides how soon a layout is found and how it looks.
//
// Each lot gets a target, and a place goes to the lot that's furthest behind it. That alone jams
// when a lot needs half of the floor or more, so a guide also sets places aside for the largest.
import random { Rng }
import ./breaks { Breaks, Quota, Spacing }
import ./checkerboard { Checkerboard, Color }
import ./count_ranges { Range }
import ./job { Job, LotId, Room, max_tiles }

pub type Pattern { pace: Pace, guide: Guide }
  where match guide {
    :checkerboard(board, _, _) => board.room == pace.room
    :breaks(_, quotas) => quotas.size == pace.room.area()
  }

type Guide =
  // The largest lot keeps to the dark places, and the next largest to the light ones.
  | checkerboard(board: Checkerboard, dark_lot: LotId, light_lot: LotId?)
  // A main lot that may stack keeps to the places between its breaks. Each place has a quota.
  | breaks(main: LotId, quotas: List<Quota?>)

// Attempts take these in turn, so any change to them changes some plans. Close breaks come first
// and most often, since they suit both limits. Close and then wide ones come twice running, which
// tries each without head starts and with them. Late and checkered ones only suit a few jobs.
//
// An attempt's length, head starts and jitter repeat in powers of two. An odd number of entries
// lets each spacing meet all of those.
const spacings: List<Spacing> = [:close, :close, :wide, :wide, :late, :close, :checkered]

// Each attempt gets a different pattern, and the same one on every run.
pub fn Pattern.new(job: Job, ranges: [Range], attempt: Int) -> Pattern {
  var rng = random.new(attempt)

  // Breaks have no use for the board. But skipping its draw would shift the later ones, and so
  // change plans that a setter may print again.
  board = Checkerboard(job.room, ranges, attempt, edit rng)

  if job.stacking_lot() is some(main) {
    planned = Breaks(job.room, spacings[attempt % spacings.size], edit rng)
    pace = Pace(job, ranges, planned.places_left(), attempt, edit rng)
    quotas = planned.quotas(pace.targets[main], edit rng)
    Pattern { pace, guide: :breaks(main, quotas) }
  } else {
    pace = Pace(job, ranges, board.dark_places(), attempt, edit rng)
    by_size = List.filled_by(job.lots.size, id => LotId(id)).sorted_by(id => -pace.targets[id])
    Pattern { pace, guide: :checkerboard(board, dark_lot: by_size[0], light_lot: by_size.get(1)) }
  }
}

// Whether `preference` can be asked about these.
pub spec fn Pattern.covers(self, place: Int, id: Int, laid: Int) -> Bool {
  0 <= laid <= place < @pace.room.rows * @pace.room.tiles_per_row and 0 <= id < @pace.targets.size
}

// How much a lot that has laid some tiles is wanted in a place. The highest is tried first.
pub fn Pattern.preference(self, place: Size, id: LotId, laid: Int) -> Int {
  require 0 <= laid <= place < @pace.room.area(), id < @pace.targets.size
  claim never panics

  match @guide {
    :checkerboard(board, dark_lot, light_lot) => if id == dark_lot or id == light_lot {
      home: Color = if id == dark_lot { :dark } else { :light }
      if board.color_of(place) != home { return Int.min_value() }
      if @pace.targets[id] - laid >= board.count_from(place, home) { return Int.max_value() }
    }
    :breaks(main, quotas) => if id == main {
      quota = quotas[place] else return Int.min_value()
      if laid < quota { return Int.max_value() }

      // It still comes before a lot that's further ahead. Otherwise a small lot would be used up
      // wherever the next largest can't go.
      return (quota - laid - 1) * @pace.room.area()
    }
  }

  @pace.behind(place, id, laid)
}

// How fast each lot should be laid.
type Pace {
  room: Room,
  targets: List<Tiles>,
  // How many tiles each lot tries to stay ahead of its target, or behind.
  head_starts: List<Tiles>,
  seed: Int,
  jitter: Jitter,  // How many tiles' worth of chance goes into each choice.
} where room.area() <= max_tiles, targets.size <= max_tiles, head_starts.size == targets.size

// These bounds keep a preference from overflowing.
type Tiles = Int where -max_tiles <= it <= max_tiles
type Jitter = Int where 0 <= it <= 3

// `most_places` is how many places the guide sets aside for the largest lot.
fn Pace.new(job: Job, ranges: [Range], most_places: Int, attempt: Int, edit rng: Rng) -> Pace {
  Pace {
    room: job.room,
    targets: fair_targets(job, ranges, most_places).map(target => Tiles(target)),
    head_starts: job.lots.map(lot => {
      if attempt % 2 == 0 { 0 } else { rng.between(-lot.tiles_per_box, lot.tiles_per_box) }
    }),
    seed: attempt,
    jitter: (attempt + 1) % 4,
  }
}

// Hands out the floor a tile at a time, to the lot that's the most boxes below its share.
fn fair_targets(job: Job, ranges: [Range], most_places: Int) -> List<Int> {
  area = job.room.area()
  var targets = ranges.map(range => range.least)
  for _ in targets.sum()..area {
    boxes_over = List.filled_by(targets.size, id => {
      if targets[id] >= min(ranges[id].most, most_places) { return F64.infinity() }
      share = F64(area) * F64(job.lots[id].tiles()) / F64(job.stock)
      (F64(targets[id]) + 0.5 - share) / F64(job.lots[id].tiles_per_box)
    })

    neediest = boxes_over.find_min_by(boxes => boxes) else panic("a job has a lot")
    targets[neediest] += 1
  }

  targets
}

// How many tiles a lot would be behind its target after this place, with a little chance added. To
// keep that whole, it's multiplied by the area.
fn Pace.behind(self, place: Size, id: LotId, laid: Int) -> Int {
  area = @room.area()
  behind = @targets[id] * (place + 1) - (laid - @head_starts[id]) * area
  var rng = random.stream(@seed, place * @targets.size + id)
  behind + @jitter * rng.below(area)
}
