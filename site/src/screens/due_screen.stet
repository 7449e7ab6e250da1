import fields
import locale
import time { Date }
import extra/data_table { column }
import ../clock
import ../layout { Layout }
import ../parts/badges { Badge }
import ../records
import ../rules/due { Due, inspections_due }
import ../words { owed_text }

data DueRow { beam: Int, number: Int, name: Text, methods: Text, day: Text, is_waiting: Bool }
DueRow is fields.Fields

fn due_row(due: Due, today: Date) -> DueRow {
  DueRow {
    beam: due.beam,
    number: due.number,
    name: "{due.mark} J{due.number}",
    methods: owed_text(due.owed),
    day: locale.date(due.first_day),
    is_waiting: due.first_day > today,
  }
}

view DueScreen() at "/due" in Layout {
  var today = clock.today()
  live columns = [
    column("name", "Joint", sortable: false),
    column("methods", "Methods owed", sortable: false),
    column("day", "First day that counts", sortable: false),
  ]
  live rows = inspections_due(records.beams).map(due => due_row(due, @today))
  live table = data_table.table(@rows, row => "{row.beam}/{row.number}", @columns, is_paged: false)

  // This list may be left open overnight.
  task follow_the_date {
    loop {
      await sleep(1m)
      if @today != clock.today() { @today = clock.today() }
    }
  }

  <title>"Inspections due · Steel Weld Record"</title>
  <header>
    <hgroup>
      <h1>"Inspections due"</h1>
      <p>"Every joint that needs inspection, on all beams. The earliest comes first."</p>
    </hgroup>
  </header>
  <data_table.Table
    table={@table}
    label="Joints that need inspection"
    class="fitted"
    empty="No inspections are due."
  >
    view cell(row, field) {
      match field {
        "name" => <a class="row-link" href="/beams/{row.beam}/joints/{row.number}">
          <b>{row.name}</b>
        </a>
        "methods" => "{row.methods}"
        else => <span>
          "{row.day} "
          if row.is_waiting { <Badge tone={:caution}>"Waiting"</Badge> }
        </span>
      }
    }
  </data_table.Table>
}
