// Every cover, to sort and to filter by person.
import fields
import time { Date }
import extra/data_table { DataTable }
import ../../share/words
import ../../src/balances { Favor }

data Line { day: Date, taker: Text, owner: Text, points: Int }

pub Line is fields.Fields

pub view FavorsTable(favors: [Favor], today: Date) {
  live lines = favors.map(it => Line {
    day: it.day,
    taker: it.taker.name,
    owner: it.owner.name,
    points: it.points,
  })

  live columns = [
    data_table.column("day", "Day"),
    data_table.column("taker", "Covered by", filter: true),
    data_table.column("owner", "For", filter: true),
    data_table.column("points", "Points", numeric: true),
  ]
  live table = data_table.table(@lines, line => "{line.day}", @columns)

  if favors.is_empty() {
    <p class="empty">"Nobody has covered for anyone yet."</p>
  } else {
    <div class="favors">
      <DataTable table={@table} label="Covers">
        view cell(line, field) {
          if field == "day" {
            <span class="row">
              "{words.day(line.day)}, {line.day.year} "
              if line.day > today { <span class="badge">"Upcoming"</span> }
            </span>
          } else {
            "{@table.cell_text(line, field)}"
          }
        }
      </DataTable>
    </div>
  }
}
