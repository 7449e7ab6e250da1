// The table in which passes are typed. Enter goes on to the next reading, and then to a new pass.
import icons { Icon }
import extra/data_table
import ../parts/pass_table { Figure, Needle, PassHeader, pass_columns, pass_rows }
import ../rules/entry { Row }
import ../rules/gauge { Gauge, gauge }
import ../rules/procedure { Procedure, Reading }

pub fn focus_reading(index: Int, reading: Reading) { Window.focus("pass-{index}-{reading.name}") }

fn gauge_for(procedure: Procedure?, row: Row, reading: Reading) -> Gauge? {
  gauge(try procedure, try row.pass(), reading)
}

pub view PassEditor(edit rows: List<Row>, procedure: Procedure?) {
  live columns = pass_columns() + [data_table.actions_column("Remove")]
  live table = data_table.table(pass_rows(@rows.size), row => row.name, @columns, is_paged: false)

  fn go_to_pass(index: Int) {
    if index == @rows.size { @rows.push(Row {}) }
    focus_reading(index, :current)
  }

  fn go_on_from(index: Int, reading: Reading) {
    match reading {
      :current => focus_reading(index, :voltage)
      :voltage => focus_reading(index, :speed)
      :speed | :heat => go_to_pass(index + 1)
    }
  }

  fn remove(index: Int) {
    _ = @rows.remove(index)
    go_to_pass(max(0, index - 1))
  }

  <data_table.Table table={@table} label="Passes to enter" cards={false} class="passes editing">
    view header(_, heading) { <PassHeader heading={heading} procedure={procedure}/> }
    view cell(line, field) {
      index = line.index
      row = @rows.get(index) else return
      if Reading.from_name(field) is some(reading) {
        shown = gauge_for(procedure, row, reading)
        if reading == :heat {
          <output aria-label="Pass {index + 1} heat input">
            if shown is some(it) { <Figure shown={it}/> } else { "–" }
          </output>
        } else {
          <input
            id="pass-{index}-{reading.name}"
            aria-label="Pass {index + 1} {reading.name}"
            inputmode="decimal"
            autocomplete="off"
            value={row.typed(reading)}
            on.input={@rows[index].set(reading, value)}
            on.keydown.enter.prevent={go_on_from(index, reading)}
          />
        }
        <Needle shown={shown}/>
      } else if field == "actions" {
        // The key makes this a new button after a removal, so a double click can't take two passes.
        <button
          key={@rows.size}
          type="button"
          class="ghost icon"
          aria-label="Remove pass {index + 1}"
          on.click={remove(index)}
        >
          <Icon name={icons.x}/>
        </button>
      } else {
        <span class="number">{line.name}</span>
      }
    }
  </data_table.Table>
  <div class="row">
    <button type="button" on.click={go_to_pass(@rows.size)}>
      <Icon name={icons.plus}/>"Add pass"
    </button>
    <small class="muted wide-only">"Enter moves on to the next reading."</small>
  </div>
}
