// A plan in words, for the setter and the helper.
import unicode
import ./plan { Plan }
import ./pulls { Pull }

// What the setter reads.
pub fn whole_plan(plan: Plan) -> Text {
  claim result.ends_with(pull_sequence(plan))

  row_map(plan) + "\n" + pull_sequence(plan)
}

fn row_map(plan: Plan) -> Text {
  width = plan.job.room.tiles_per_row
  var cells: List<List<Text>> = [
    List.filled_by(width + 1, at => if at == 0 { "Tile" } else { "{at}" }),
  ]
  for at, row in plan.layout.chunks(width) {
    label: List<Text> = ["Row {at + 1}"]
    cells.push(label + row.map(id => copy plan.job.lots[id].name))
  }

  "Row map (lay from row 1, each row from tile 1)\n" + unicode.format_table(cells, [])
}

// What the helper reads. It has to make sense without the map.
pub fn pull_sequence(plan: Plan) -> Text {
  var text = "Box pull sequence (use up a lot's open box before its next one)\n"
  for at, pull in plan.sequence {
    text.add("{at + 1}. Lot {plan.job.lots[pull.lot].name}, box {pull.box}: {when(plan, pull)}\n")
  }

  text
}

fn when(plan: Plan, pull: Pull) -> Text {
  if pull.place == plan.layout.size { return "spare, not needed for the floor" }
  width = plan.job.room.tiles_per_row
  "open at row {pull.place / width + 1}, tile {pull.place % width + 1}"
}
