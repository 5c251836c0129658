// Every cover, to sort and to filter by person.
import fields
import time { Date }
import extra/data_table { DataTable }
import ../../share/words
import ../../src/balances { Favor }

// The table sorts by `day`, and searches the words that are drawn for it too.
data Line { day: Date, day_text: Text, badge: Text, taker: Text, owner: Text, points: Int }

pub Line is fields.Fields

pub view FavorsTable(favors: [Favor], today: Date) {
  live lines = favors.map(it => Line {
    day: it.day,
    day_text: "{words.day(it.day)}, {it.day.year}",
    badge: if it.day > today { "Upcoming" } else { "" },
    taker: it.taker.name,
    owner: it.owner.name,
    points: it.points,
  })

  live columns = [
    data_table.column("day", "Day", also_shows: ["day_text", "badge"]),
    data_table.column("taker", "Covered by", filter: true),
    data_table.column("owner", "For", filter: true),
    data_table.column("points", "Points", numeric: true),
  ]
  live table = data_table.table(@lines, line => "{line.day}", @columns)

  if favors.is_empty() {
    <p class="empty">"Nobody has covered for anyone yet."</p>
  } else {
    <div class="favors">
      <DataTable table={@table} label="Covers">
        view cell(line, field) {
          if field == "day" {
            <span class="row">
              "{line.day_text} "
              if not line.badge.is_empty() { <span class="badge">{line.badge}</span> }
            </span>
          } else {
            "{@table.cell_text(line, field)}"
          }
        }
      </DataTable>
    </div>
  }
}
