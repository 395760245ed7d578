// The senders that the page remembers, each with its singer and a button to forget it.
import fields
import extra/data_table
import ../desk
import ../lists/roster { Roster }
import ../lists/senders { Sender }
import ./asking { Decision }

data Line { name: Text, singer: Text }

Line is fields.Fields

pub view RememberedSenders(roster: Roster) {
  live lines = roster.senders.by_key.values().map(sender => line_for(sender, roster))
  live columns = [
    data_table.column("name", "Sender", cell_class: "wrap"),
    data_table.column("singer", "Singer", cell_class: "wrap"),
    data_table.actions_column("Forget", width: 96),
  ]
  live table =
    data_table.table(@lines, line => line.name, @columns, default_sort: "name", is_paged: false)

  <div id="senders" tabindex="-1">
    <h3>"Remembered senders"</h3>
    <data_table.Table table={@table} label="Remembered senders">
      view body() {
        for index, row in @table.page key row.id {
          <data_table.TableRow table={@table} index={index} row={row} cell={Cell}/>
        }
      }
    </data_table.Table>
  </div>
}

view Cell(line: Line, field: Text) {
  match field {
    "name" => <span>{line.name}</span>
    "singer" => <span>{line.singer}</span>
    else => <Decision
      label="Forget"
      aria-label="Forget {line.name}"
      on.choose={desk.forget(line.name)}
    />
  }
}

fn line_for(sender: Sender, roster: Roster) -> Line {
  remark = if roster.position_of(sender.name) is not none {
    " (not used, since {sender.name} is on the roster)"
  } else if roster.position_of(sender.singer) is none {
    " (not on the roster)"
  } else if roster.matching(sender.name).size > 1 {
    " (asked about, since it fits another singer too)"
  } else {
    ""
  }

  Line { name: sender.name, singer: sender.singer + remark }
}
