import fields
import extra/data_table { column }
import ../rules/attempt { Attempt, Status }
import ../rules/beam { Beam }
import ../rules/joint { Joint }
import ../tone { tone_of }
import ../words { plates_text }
import ./badges { Badge, Trail }

// The procedure and the welder are those of the latest weld.
data JointRow {
  number: Int,
  name: Text,
  detail: Text,
  plates: Text,
  procedure: Text,
  welder: Text,
  status: Status,
}

JointRow is fields.Fields

fn joint_row(number: Int, joint: Joint, status: Status) -> JointRow {
  latest: read Attempt? = joint.attempts.last()
  JointRow {
    number,
    name: "J{number}",
    detail: "{joint.setup.detail.label} at {joint.setup.distance.with_commas()} mm",
    plates: plates_text(joint.setup.plates),
    procedure: latest?.weld.procedure.code else "",
    welder: latest?.weld.welder.full_name else "",
    status,
  }
}

pub view JointsTable(id: Int, beam: Beam) {
  live columns = [
    column("name", "Joint"),
    column("plates", "Plates", sortable: false),
    column("procedure", "Procedure"),
    column("welder", "Latest welder"),
    column("history", "History", has_data: false),
    column("status", "Status", cell_class: "card-top"),
  ]
  live rows = beam.joints.map((number, joint) => joint_row(number, joint, beam.status_of(joint)))
  live table = data_table.table(@rows, row => "{row.number}", @columns, is_paged: false)

  <data_table.Table
    table={@table}
    label="Joints"
    class="fitted"
    empty="Add the first joint to begin this record."
  >
    view cell(row, field) {
      match field {
        "name" => <a class="row-link" href="/beams/{id}/joints/{row.number}">
          <b>"J{row.number}"</b>" {row.detail}"
        </a>
        "history" => if beam.joints.get(row.number) is some(joint) {
          <Trail beam={beam} joint={joint}/>
        }
        "status" => <Badge tone={tone_of(row.status)}>{row.status.label}</Badge>
        else => "{@table.cell_text(row, field)}"
      }
    }
  </data_table.Table>
}
