import fields
import extra/data_table { column }
import ../layout { Layout }
import ../rules/gauge { range_text }
import ../rules/procedure { Procedure, Reading }
import ../words { plate_range, positions_text }

data ProcedureRow { procedure: Procedure }
ProcedureRow is fields.Fields

view ProceduresScreen() at "/procedures" in Layout {
  live columns = [
    column("procedure", "Procedure", sortable: false),
    column("welds", "Approved for", has_data: false),
    column("plates", "Each plate", has_data: false),
  ] + Reading.all.map(reading => column(reading.name, reading.label, has_data: false))
  live rows = Procedure.all.map(procedure => ProcedureRow { procedure })
  live table = data_table.table(@rows, row => row.procedure.code, @columns, is_paged: false)

  <title>"Procedures · Steel Weld Record"</title>
  <hgroup>
    <h1>"Approved procedures"</h1>
    <p>"One row has to cover every pass in a joint. These are made up, so don't weld by them."</p>
  </hgroup>
  <data_table.Table table={@table} label="Procedures" class="fitted">
    view cell(row, field) { <Cell procedure={row.procedure} field={field}/> }
  </data_table.Table>
  <section>
    <h2>"Heat input"</h2>
    <p class="alert"><b>"kJ/mm = volts × amps × 60 ÷ speed in mm/min ÷ 1000"</b></p>
    <p>
      "So a pass at 28 V, 250 A and 300 mm/min puts in 1.40 kJ/mm. A pass can be too hot or too cold even though each of its three readings is allowed."
    </p>
    <p>
      "A reading may sit exactly on a limit. Heat input is never rounded into one, so against a limit of 1.80, a pass of 1.801 reads 1.81 and fails."
    </p>
  </section>
}

view Cell(procedure: Procedure, field: Str) {
  if Reading.from_name(field) is some(reading) {
    {range_text(procedure, reading)}
  } else if field == "procedure" {
    <div><b>"{procedure.code}, {procedure.process.code}"</b><small>{procedure.title}</small></div>
  } else if field == "welds" {
    <div>
      {procedure.shapes().map(shape => shape.label).join(", ")}
      <small>{positions_text(procedure.positions())}</small>
    </div>
  } else {
    {plate_range(procedure.plates())}
  }
}
