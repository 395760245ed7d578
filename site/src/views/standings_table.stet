// Each singer's standing and four counts, grouped by voice part.
import fields
import extra/data_table
import ../concert { Concert }
import ../desk
import ../lists/roster { Part }
import ../rules/standing { Outcome, Standing }
import ../warnings { explain_standing }

// `singer` is a position in the roster.
data Line {
  singer: Int,
  name: Text,
  part: Part,
  standing: Standing,
  attended: Int,
  promised: Int,
  open: Int,
  missed: Int,
  reason: Text,
  is_excused: Bool,
}

Line is fields.Fields

pub view StandingsTable(concert: Concert) {
  live lines = List.filled_by(concert.prospects.size, at => line_for(concert, at))
  live columns = [
    data_table.column("name", "Singer"),
    data_table.column("standing", "Standing", cell_class: "card-top"),
  ].list()
    + Outcome.all.map(outcome => data_table.column(outcome.name, outcome.label, width: 112))
    + [
      data_table.column("reason", "Details", sortable: false, width: 340, cell_class: "wrap"),
      data_table.column("is_excused", "Excused", sortable: false),
    ]
  live table = data_table.table(@lines, line => line.name, @columns, is_paged: false)

  <section class="sheet stack">
    <h2>"Who may sing"</h2>
    <data_table.Table table={@table} label="Standings by voice part" class="standings">
      view body() {
        rows = @table.page
        for part in desk.register.roster.parts() {
          <tr class="part"><td colspan={@columns.size}><h3>{part.label}</h3></td></tr>
          for index, row in rows if row.record.part == part key row.id {
            <data_table.TableRow table={@table} index={index} row={row} class="singer">
              view cell(line, field) {
                match field {
                  "standing" => <span class="badge {tone(line.standing)}">
                    {line.standing.label}
                  </span>
                  "is_excused" => <Excuse line={line}/>
                  else => "{@table.cell_text(line, field)}"
                }
              }
            </data_table.TableRow>
          }
        }
      }
    </data_table.Table>
  </section>
}

fn line_for(concert: Concert, singer: Int) -> Line {
  prospect = concert.prospects[singer]
  Line {
    singer,
    name: desk.register.roster.singers[singer].name,
    part: prospect.part,
    standing: prospect.standing,
    attended: prospect.count(:attended),
    promised: prospect.count(:promised),
    open: prospect.count(:open),
    missed: prospect.count(:missed),
    reason: explain_standing(prospect, concert.needed),
    is_excused: prospect.is_excused,
  }
}

table tone(standing: Standing) -> Literal {
  :not_singing           => ""
  :excused or :on_course => "primary"
  :qualified             => "success"
  :at_risk               => "warning"
  :short                 => "danger"
}

view Excuse(line: Line) {
  singer = desk.register.roster.singers.get(line.singer) else return

  <input
    type="checkbox"
    aria-label="Excuse {line.name}"
    checked={line.is_excused}
    on.change={desk.set_excused(singer, checked)}
  />
}
