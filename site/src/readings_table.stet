// A run's readings, newest first.
import browser
import csv
import fields
import icons { Icon }
import time
import extra/data_table
import ../../share/figure { Figure }
import ../../share/readings { Reading, Restart, has_restart, is_new_low }
import ../../src/board { RunSummary }
import ./paging { Paging }
import ./reading_editor { ReadingEditor }
import ./steps { with_steps }

table Move | title: Str {
  first    | "First"
  new_low  | "↓ New low"
  down     | "↓ Down"
  level    | "→ Level"
  up       | "↑ Up"
}

// The column of errors sorts by `magnitude`, since a Figure would sort as its text does.
data Row {
  id: Text,
  step: Int,
  total: Int,
  step_name: Text,
  restart: Restart?,
  day: time.Date,
  error: Figure,
  magnitude: F64,
  move: Move,
  note: Text,
}

pub Row is fields.Fields

pub view ReadingsTable(run: RunSummary) {
  live rows = rows_of(run.readings)
  live is_restarted = has_restart(run.readings)
  live columns = columns_for(@is_restarted, is_editable: run.is_mine and run.label is not :stopped)
  live newest_first = if @is_restarted { "-total" } else { "-step" }
  live table = data_table.table(@rows, row => row.id, @columns, default_sort: @newest_first)
  var chosen: Row? = none
  live edited = run.readings.first_where(it => it.id == @chosen?.id and it.step == @chosen?.step)

  // If the reading's step is changed elsewhere, its editor closes, and mustn't open again by
  // itself.
  task forget_choice {
    restart on @edited

    if @edited is none { @chosen = none }
  }

  <div class="row">
    <h2>"Readings"</h2>
    <button
      class="ghost small end"
      on.click={Files.download(File([as_csv(run.readings)], "{run.details.title}.csv"))}
    >
      <Icon name={icons.download}/>"Download CSV"
    </button>
  </div>
  <data_table.Table table={@table} label="Readings">
    view cell(row, field) {
      match field {
        "step" => "{row.step}"
        "total" => "{row.total}"
        "magnitude" => "{row.error.pretty()}"
        "move" => <div>
          <span class.success={row.move is :new_low}>{row.move.title}</span>
          if row.restart is some(restart) { <div><span class="badge">{restart.title}</span></div> }
        </div>
        "actions" => {
          <button
            class="ghost icon small"
            aria-label="Correct {row.step_name}"
            on.click={@chosen = row}
          >
            <Icon name={icons.pencil}/>
          </button>
        }
        else => "{@table.cell_text(row, field)}"
      }
    }
  </data_table.Table>
  <Paging table={@table}/>
  if @edited is some(reading) {
    <ReadingEditor run_id={run.id} reading={reading} on.close={@chosen = none}/>
  }
}

fn columns_for(is_restarted: Bool, is_editable: Bool) -> List<data_table.Column> {
  var columns: List<data_table.Column> = [
    data_table.column("day", "Date", sortable: false),
    data_table.column("step", "Steps"),
  ]
  if is_restarted { columns.push(data_table.column("total", "Total")) }
  columns.extend([
    data_table.column("magnitude", "Error figure"),
    data_table.column("move", "Change", sortable: false),
    data_table.column("note", "Notes", sortable: false, cell_class: "wrap"),
  ])
  if is_editable { columns.push(data_table.actions_column("Corrections")) }
  columns
}

fn rows_of(readings: [Reading]) -> List<Row> {
  paired = with_steps(readings)
  List.filled_by(readings.size, position => {
    (reading, steps) = paired[position]
    Reading { id, step, day, error, note, restart } = reading
    Row {
      id,
      step,
      total: steps.total,
      step_name: steps.name(),
      restart,
      day,
      error,
      magnitude: error.value,
      move: move_at(readings, position),
      note,
    }
  })
}

fn move_at(readings: [Reading], position: Size) -> Move {
  if position == 0 or readings[position].restart == :new_attempt { return :first }
  if is_new_low(readings, position) { return :new_low }
  (before, after) = (readings[position - 1].error.value, readings[position].error.value)
  if after < before { :down } else if after > before { :up } else { :level }
}

fn as_csv(readings: [Reading]) -> Text {
  var sheet = csv.Writer.for_people(',', [:general, :general, :general, :words, :general, :words])
  sheet.write_row(["date", "step", "error", "note", "total", "restart"])
  for (it, steps) in with_steps(readings) {
    sheet.write_row([
      "{it.day}",
      "{it.step}",
      "{it.error}",
      it.note,
      "{steps.total}",
      it.restart?.words else "",
    ])
  }

  // Without the byte-order mark, Excel garbles ä and ö.
  "\u{feff}{sheet.take_text()}"
}
