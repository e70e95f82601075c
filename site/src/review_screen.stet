// The leaders' screen. For anyone else its query is refused, and they get the error page.
import fields
import extra/data_table
import ../../share/verdict { Label }
import ../../src/board { RunSummary }
import ../../src/requests { Case }
import ../../src/review
import ./chart { Sparkline }
import ./conversation { LeaderButton }
import ./day_words { days }
import ./labels { LabelBadge, last_seen }
import ./layout { Shell }
import ./paging { Paging }
import ./plot { Plot }
import ./progress { AttemptBadge, Forecast, work_since_best }
import ./request_status { MessageAge }

// What the table sorts by. Its cells are drawn from the case that has the same id.
data Row { id: Text, title: Text, days: Int, label: Label }

pub Row is fields.Fields

view ReviewScreen() at "/review" in Shell {
  live cases = await Server.review.queue()
  live rows = @cases.map(case => Row {
    id: case.run.id,
    title: case.run.details.title,
    days: case.run.days_without_best,
    label: case.run.label,
  })

  live columns = [
    data_table.column("title", "Run", cell_class: "wrap name"),
    data_table.column("days", "No new best for"),
    data_table.column("trace", "Error", cell_class: "wide-only", has_data: false),
    data_table.column("label", "Label", cell_class: "wrap"),
    data_table.column("request", "Request", cell_class: "wrap", has_data: false),
    data_table.actions_column("Ask or withdraw", width: 140),
  ]
  live table = data_table.table(@rows, row => row.id, @columns, default_sort: "-days")

  <title>"Review"</title>
  <hgroup>
    <h1>"Longest without a new best"</h1>
    <p>"Ask an owner to stop or defend a run. Only they can stop it."</p>
  </hgroup>
  <data_table.Table table={@table} label="Running calculations" empty="Nothing is running.">
    view cell(row, field) {
      if @cases.first_where(it => it.run.id == row.id) is some(case) {
        <Cell case={case} field={field}/>
      }
    }
  </data_table.Table>
  <Paging table={@table}/>
}

view Cell(case: Case, field: Str) {
  live run = case.run

  <div class="cell">
    match field {
      "title" => {
        <a href="/runs/{@run.id}">{@run.details.title}</a>
        <small>{@run.owner}</small>
      }
      "days" => {
        <strong>{days(@run.days_without_best)}</strong>
        <small>{work_since_best(@run)}</small>
      }
      "trace" => <Sparkline
        plot={Plot(@run.readings, 0, none, least_span: 1.0)}
        label={@run.label}
      />
      "label" => {
        <LabelBadge label={@run.label}/>
        <AttemptBadge run={@run}/>
        <small>
          <Forecast run={@run}/>
          if @run.label is :unwatched and not @run.readings.is_empty() { {last_seen(@run)} }
        </small>
      }
      "request" => <LatestWord run={@run}/>
      else => <LeaderButton case={case}/>
    }
  </div>
}

view LatestWord(run: RunSummary) {
  match run.last_word {
    some(word) if word.stance is :asked => {
      <span class="status warning">"Waiting"</span>
      <small>"asked "<MessageAge age={word.age}/></small>
    }
    some(word) => {
      <span class="status primary">"Defended"</span>
      <small class="excerpt"><MessageAge age={word.age}/>": “{word.text.trim()}”"</small>
    }
    none => <span class="muted">
      if run.is_mine { "Your own run" } else { "None" }
    </span>
  }
}
