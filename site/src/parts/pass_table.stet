// A weld's passes, with a gauge under each reading.
import fields
import extra/data_table { Column, column }
import ../rules/gauge { Gauge, gauge, range_text }
import ../rules/procedure { Procedure, Reading }
import ../rules/weld { Weld }

pub data PassRow { index: Int, name: Text }
pub PassRow is fields.Fields

pub fn pass_rows(count: Size) -> List<PassRow> {
  List.filled_by(count, index => PassRow { index, name: "{index + 1}" })
}

pub fn pass_columns() -> List<Column> {
  [column("name", "Pass", sortable: false)]
    + Reading.all.map(it => column(it.name, it.label, has_data: false))
}

// A reading's header gives its limits, once there's a procedure to take them from.
pub view PassHeader(heading: Column, procedure: Procedure?) {
  <th scope="col">
    <span class.sr-only={heading.is_actions}>{heading.label}</span>
    if Reading.from_name(heading.field) is some(reading) {
      <small>
        if procedure is some(chosen) { {range_text(chosen, reading)} } else { {reading.unit} }
      </small>
    }
  </th>
}

pub view PassTable(weld: Weld) {
  live table =
    data_table.table(pass_rows(weld.passes.size), row => row.name, pass_columns(), is_paged: false)

  <data_table.Table table={@table} label="Passes" cards={false} class="passes">
    view header(_, heading) {
      <PassHeader heading={heading} procedure={weld.procedure}/>
    }
    view cell(row, field) {
      if Reading.from_name(field) is some(reading) and weld.passes.get(row.index) is some(pass) {
        shown = gauge(weld.procedure, pass, reading)
        <Figure shown={shown}/>
        <Needle shown={shown}/>
      } else {
        {row.name}
      }
    }
  </data_table.Table>
}

pub view Figure(shown: Gauge) {
  <span class="figure" data-side={shown.side}>
    {shown.figure}
    if shown.side != :within { <small>" {shown.side.name}"</small> }
  </span>
}

// The allowed band is the middle three fifths of the track. A needle that's outside it is kept
// clear of its edge, however near the reading is.
pub view Needle(shown: Gauge?) {
  <span class="track" class.unset={shown is none} aria-hidden="true">
    if shown is some(it) {
      along = 20 + it.percent * 3 / 5
      left = match it.side {
        :under => along.clamp(3, 14)
        :within => along
        :over => along.clamp(86, 97)
      }

      <i class="needle" data-side={it.side} style.left="{left}%"></i>
    }
  </span>
}
