// Colors the floor so that no place lies under one of its own color. A lot that needs nearly half
// of the floor can then keep to one color. Like the rest of the search's taste, no rule depends on
// it.
import random { Rng }
import ./count_ranges { Range }
import ./job { Room, max_tiles }

pub type Color = dark | light

pub type Checkerboard {
  pub readonly room: Room,
  dark_in_first_row: Places,  // Each later row is the opposite of the one before.
} where room.area() <= max_tiles

type Places = Int where 0 <= it <= max_tiles

// The first attempt has as few dark places as will do.
pub fn Checkerboard.new(room: Room, ranges: [Range], attempt: Int, edit rng: Rng) -> Checkerboard {
  choices = dark_choices(room, ranges)
  most = if attempt == 0 { choices.least } else { choices.most }
  Checkerboard { room, dark_in_first_row: rng.between(choices.least, most) }
}

// How many places of the first row may be dark. With an odd number of rows, making that more than
// half gives the largest lot more than half of the floor.
fn dark_choices(room: Room, ranges: [Range]) -> Range {
  var least = room.tiles_per_row.ceil_div(2), most = least
  in_paired_rows = room.rows / 2 * room.tiles_per_row
  for range in ranges {
    least = max(least, range.least - in_paired_rows)
    most = max(most, range.most - in_paired_rows)
  }

  Range { least, most }
}

pub fn Checkerboard.dark_places(self) -> Int {
  @room.rows / 2 * @room.tiles_per_row + @room.rows % 2 * @dark_in_first_row
}

pub fn Checkerboard.color_of(self, place: Size) -> Color {
  if @count_before(place + 1, :light) > @count_before(place, :light) { :light } else { :dark }
}

// How many places of a color are still to be laid, including this one.
pub fn Checkerboard.count_from(self, place: Size, color: Color) -> Int {
  @count_before(@room.area(), color) - @count_before(place, color)
}

// How many places of a color are laid before this one. The first row's light places are spread
// evenly, to keep the dark runs between them short.
fn Checkerboard.count_before(self, place: Int, color: Color) -> Int {
  width = @room.tiles_per_row
  row = place / width
  position = place % width
  light_per_row = width - @dark_in_first_row
  light_so_far = position * (light_per_row + 1) / (width + 1)
  in_last_rows = if row % 2 == 0 { light_so_far } else { light_per_row + position - light_so_far }
  light = row / 2 * width + in_last_rows

  match color {
    :light => light
    :dark => place - light
  }
}
