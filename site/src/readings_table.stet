// A run's readings, newest first.
import browser
import csv
import fields
import icons { Icon }
import time
import extra/data_table
import ../../share/figure { Figure }
import ../../share/readings { Reading, is_new_low }
import ../../src/board { RunSummary }
import ./paging { Paging }
import ./reading_editor { ReadingEditor }

table Move | title: Str {
  first    | "First"
  new_low  | "↓ New low"
  down     | "↓ Down"
  level    | "→ Level"
  up       | "↑ Up"
}

// The column of errors sorts by `magnitude`, since a Figure would sort as its text does.
data Row {
  id: Text,
  step: Int,
  day: time.Date,
  error: Figure,
  magnitude: F64,
  move: Move,
  note: Text,
}

pub Row is fields.Fields

pub view ReadingsTable(run: RunSummary) {
  live rows = List.filled_by(run.readings.size, position => row_at(run.readings, position))
  live columns = columns_for(is_editable: run.is_mine and run.label is not :stopped)
  live table = data_table.table(@rows, row => row.id, @columns, default_sort: "-step")
  var chosen: Row? = none
  live edited = run.readings.first_where(it => it.id == @chosen?.id and it.step == @chosen?.step)

  // If the reading's step is changed elsewhere, its editor closes, and mustn't open again by
  // itself.
  task forget_choice {
    restart on @edited

    if @edited is none { @chosen = none }
  }

  <div class="row">
    <h2>"Readings"</h2>
    <button
      class="ghost small end"
      on.click={Files.download(File([as_csv(run.readings)], "{run.details.title}.csv"))}
    >
      <Icon name={icons.download}/>"Download CSV"
    </button>
  </div>
  <data_table.Table table={@table} label="Readings">
    view cell(row, field) {
      match field {
        "step" => "{row.step}"
        "magnitude" => "{row.error.pretty()}"
        "move" => <span class.success={row.move is :new_low}>{row.move.title}</span>
        "actions" => {
          <button
            class="ghost icon small"
            aria-label="Correct step {row.step}"
            on.click={@chosen = row}
          >
            <Icon name={icons.pencil}/>
          </button>
        }
        else => "{@table.cell_text(row, field)}"
      }
    }
  </data_table.Table>
  <Paging table={@table}/>
  if @edited is some(reading) {
    <ReadingEditor run_id={run.id} reading={reading} on.close={@chosen = none}/>
  }
}

fn columns_for(is_editable: Bool) -> List<data_table.Column> {
  var columns: List<data_table.Column> = [
    data_table.column("day", "Date", sortable: false),
    data_table.column("step", "Steps"),
    data_table.column("magnitude", "Error figure"),
    data_table.column("move", "Change", sortable: false),
    data_table.column("note", "Notes", sortable: false, cell_class: "wrap"),
  ]
  if is_editable { columns.push(data_table.actions_column("Corrections")) }
  columns
}

fn row_at(readings: [Reading], position: Size) -> Row {
  Reading { id, step, day, error, note, .. } = readings[position]
  Row { id, step, day, error, magnitude: error.value, move: move_at(readings, position), note }
}

fn move_at(readings: [Reading], position: Size) -> Move {
  if position == 0 { return :first }
  if is_new_low(readings, position) { return :new_low }
  (before, after) = (readings[position - 1].error.value, readings[position].error.value)
  if after < before { :down } else if after > before { :up } else { :level }
}

fn as_csv(readings: [Reading]) -> Text {
  var sheet = csv.Writer.for_people(',', [:general, :general, :general, :words])
  sheet.write_row(["date", "step", "error", "note"])
  for it in readings {
    sheet.write_row(["{it.day}", "{it.step}", "{it.error}", it.note])
  }

  // Without the byte-order mark, Excel garbles ä and ö.
  "\u{feff}{sheet.take_text()}"
}
