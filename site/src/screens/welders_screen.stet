import fields
import locale
import time { Date }
import extra/data_table { column }
import ../clock
import ../layout { Layout }
import ../parts/badges { Badge }
import ../rules/units { known_date }
import ../rules/welder { Qualification, qualifications }
import ../words { plate_range, positions_text }

// Every qualification lies between these two.
const first_day = known_date("2024-01-01")
const last_day = known_date("2031-12-31")

data QualificationRow { welder: Text, index: Int }
QualificationRow is fields.Fields

view WeldersScreen() at "/welders" in Layout {
  var day = clock.today()
  live columns = [
    column("welder", "Welder"),
    column("scope", "Qualified for", has_data: false),
    column("period", "Valid", has_data: false),
    column("standing", "On that day", cell_class: "card-top", has_data: false),
  ]
  live rows = List.filled_by(qualifications.size, index => QualificationRow {
    welder: qualifications[index].welder.full_name,
    index,
  })

  live table = data_table.table(@rows, row => "{row.index}", @columns, is_paged: false)

  <title>"Welders · Steel Weld Record"</title>
  <header>
    <hgroup>
      <h1>"Welder qualifications"</h1>
      <p>
        "One row has to cover the process, the position, both plates and the day. These are made up."
      </p>
    </hgroup>
    <label>"Who was qualified on" <input type="date" value={edit @day}/></label>
  </header>
  <data_table.Table table={@table} label="Qualifications" class="fitted">
    view cell(row, field) {
      <Cell held={qualifications[row.index]} field={field} day={@day}/>
    }
  </data_table.Table>
}

view Cell(held: Qualification, field: Str, day: Date) {
  match field {
    "welder" => <div>
      <b>"{held.welder.full_name} ({held.welder.stamp})"</b><small>{held.number}</small>
    </div>
    "scope" => <div>
      "{held.process.code}, {plate_range(held.plates)}"
      <small>{positions_text(held.positions)}</small>
    </div>
    "period" => <Period held={held} day={day}/>
    else => <Standing held={held} day={day}/>
  }
}

view Standing(held: Qualification, day: Date) {
  if held.valid.has(day) {
    <Badge tone={:good}>"Valid"</Badge>
  } else if day < held.valid.low {
    <Badge tone={:neutral}>"Not yet valid"</Badge>
  } else {
    <Badge tone={:bad}>"Expired"</Badge>
  }
}

view Period(held: Qualification, day: Date) {
  <div class="period">
    <div class="years" aria-hidden="true">
      <i
        class="bar"
        class.valid={held.valid.has(day)}
        style.left="{percent(held.valid.low)}%"
        style.right="{100.0 - percent(held.valid.high)}%"
      ></i>
      <i class="day" style.left="{percent(day)}%"></i>
    </div>
    <small>"{locale.date(held.valid.low)} to {locale.date(held.valid.high)}"</small>
  </div>
}

// How far along the bar a day is. One that's off either end is drawn at that end.
fn percent(day: Date) -> F64 {
  share = F64(time.days_between(first_day, day)) / F64(time.days_between(first_day, last_day))
  100.0 * share.clamp(0.0, 1.0)
}
