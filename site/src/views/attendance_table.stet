// Every singer's answer and entry for every rehearsal, grouped by voice part, with the totals
// underneath.
import fields
import extra/data_table
import ../annotation { source_of }
import ../desk
import ../lists/roster { Part }
import ../reading/calendar { short_date }
import ../rules/answers { Answer }
import ../rules/book { Presence }
import ./singer_dialog { SingerDialog }

// This is the name of the singer whose dialog is open.
var opened: Text? = none

// `singer` is a position in the roster. A rehearsal's column is named by its position in the term.
data Line { singer: Int, name: Text, part: Part }
Line is fields.Fields

pub view AttendanceTable() {
  live lines = List.filled_by(desk.register.roster.singers.size, at => {
    singer = desk.register.roster.singers[at]
    Line { singer: at, name: singer.name, part: singer.part }
  })

  live dates = List.filled_by(desk.register.turnouts.size, at => {
    data_table.column(
      "{at}",
      short_date(desk.register.turnouts[at].day),
      width: 84,
      has_data: false,
    )
  })

  live columns = [data_table.column("name", "Singer")].list() + @dates
  live table = data_table.table(@lines, line => line.name, @columns, is_paged: false)

  <section class="sheet stack">
    <header class="row">
      <h2>"Attendance by voice part"</h2>
      <small class="muted screen-only">
        "Choose a singer to see their replies or change an answer."
      </small>
      for presence in Presence.all {
        <small class="key muted" aria-hidden="true">
          <Tick presence={presence}/>{presence.label}
        </small>
      }
      <div class="row end screen-only">
        <data_table.Search table={@table} label="Find a singer"/>
      </div>
    </header>
    <data_table.Table
      table={@table}
      label="Attendance by voice part"
      cards={false}
      class="pin-first attendance"
    >
      view body() {
        rows = @table.page
        for at, minimum in desk.register.minimums key minimum.part {
          <PartRow at={at} part={minimum.part}/>
          for index, row in rows if row.record.part == minimum.part key row.id {
            <data_table.TableRow table={@table} index={index} row={row} cell={Cell} class="singer"/>
          }
        }
        <Totals/>
      }
    </data_table.Table>
    if @opened is some(name) {
      <SingerDialog key={name} name={name} on.close={@opened = none}/>
    }
  </section>
}

view Cell(line: Line, field: Text) {
  if field.to_int() is some(at) {
    turnout = desk.register.turnouts.get(at) else return
    answer = turnout.answers.get(line.singer) else return
    // The keyboard reaches the same dialog by the singer's name, so the cells aren't tab stops.
    <div class="cell is-{answer.name}">
      <button
        class="plain answer is-{answer.name}"
        tabindex="-1"
        data-tip={source_of(desk.register, line.singer, turnout.day)}
        on.click={@opened = line.name}
      >
        {answer.label}
      </button>
      if desk.rolls[at].entries[line.singer] is some(presence) { <Tick presence={presence}/> }
    </div>
  } else {
    <button class="link" on.click={@opened = line.name}>{line.name}</button>
  }
}

// The style sheet draws its mark, since thousands of icons would slow a large choir's table.
view Tick(presence: Presence) {
  <span class="tick {presence.name}" role="img" aria-label={presence.label}></span>
}

view PartRow(at: Int, part: Part) {
  <tr class="part">
    <th scope="row">{part.label}</th>
    for turnout in desk.register.turnouts key turnout.day {
      section = turnout.sections[at]
      strength = turnout.strength_shown(section, desk.today)
      <td class="strength-{strength.name}">"{section.tally().yes} of {section.answers.size}"</td>
    }
  </tr>
}

view Totals() {
  for answer in Answer.all {
    <tr class="total is-{answer.name}">
      <th scope="row">{answer.label}</th>
      for turnout in desk.register.turnouts key turnout.day {
        <td>"{turnout.total.of(answer)}"</td>
      }
    </tr>
  }
  <tr class="total whole">
    <th scope="row">"Roster"</th>
    for turnout in desk.register.turnouts key turnout.day { <td>"{turnout.answers.size}"</td> }
  </tr>
}
