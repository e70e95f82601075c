// The runs that have left the board, to look up what has been tried.
import extra/data_table { DataTable }
import ../../src/archive
import ./labels { LabelBadge }
import ./layout { Shell }

view ArchiveScreen() at "/archive" in Shell {
  live runs = await Server.archive.list()
  live columns = [
    data_table.column("title", "Run", cell_class: "wrap name"),
    data_table.column("method", "Method", cell_class: "wrap name"),
    data_table.column("owner", "Owner", filter: true, cell_class: "wrap name"),
    data_table.column("ending", "Outcome", filter: true),
    data_table.column("best", "Best error", sortable: false, numeric: true),
    data_table.column("days", "Days"),
    data_table.column("last_day", "Last day"),
  ]
  live table = data_table.table(@runs, run => run.id, @columns, default_sort: "-last_day")

  <title>"Archive"</title>
  <hgroup>
    <h1>"Archive"</h1>
    <p>"Runs that converged, were stopped, or whose owner has left the lab"</p>
  </hgroup>
  <DataTable table={@table} label="Past runs" empty="No run has ended yet.">
    view cell(run, field) {
      match field {
        "title" => <a href="/runs/{run.id}">{run.title}</a>
        "ending" => match run.ending {
          :converged => <LabelBadge label={:converged}/>
          :stopped => <LabelBadge label={:stopped}/>
          :owner_left => <span class="badge warning">"Owner left"</span>
        }
        "best" => if run.best is some(error) { "{error.pretty()}" }
        else => "{@table.cell_text(run, field)}"
      }
    }
  </DataTable>
}
