// The table that has a row for every jump.
import fields
import extra/data_table
import ../rules/report { Line }
import ../words

data Row {
  number: Int,
  pupil: Text,
  legs: Text,
  intended: Text,
  actual: Text,
  miss: Text,
  result: Text,
}

Row is fields.Fields

fn row_for(line: Line) -> Row {
  jump = line.entry.jump
  Row {
    number: line.number,
    pupil: jump.pupil.title,
    legs: words.whose_legs(jump.pupil, jump.body),
    intended: words.meters(jump.intended_length()),
    actual: words.meters(jump.actual_length()),
    miss: words.meters(jump.miss()),
    result: words.result_of(line.entry),
  }
}

pub view JumpLog(lines: [Line]) {
  // No column can be sorted, since the report keeps the jumps in order.
  live columns = [
    data_table.column("number", "Jump", sortable: false),
    data_table.column("pupil", "Pupil", sortable: false),
    data_table.column("legs", "On", sortable: false),
    data_table.column("intended", "Intended", sortable: false, numeric: true),
    data_table.column("actual", "Actual", sortable: false, numeric: true),
    data_table.column("miss", "Off by", sortable: false, numeric: true),
    data_table.column("result", "Result", sortable: false),
  ]
  live rows = lines.map(row_for)
  live table = data_table.table(@rows, row => "{row.number}", @columns)

  // With in-pane, each row becomes a card whenever the report is too narrow for seven columns.
  <data_table.Table
    table={@table}
    label="Every jump"
    empty="Nobody has jumped yet."
    class="in-pane"
  />
  <data_table.Footer table={@table}/>
}
