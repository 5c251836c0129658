// Everyone's balance, and every cover that it comes from.
import fields
import extra/data_table
import ../../share/words
import ../../src/balances { Standing }
import ../../src/team
import ./favors_table { FavorsTable }
import ./layout { Shell }
import ./person { Balance, Named }

view BalancesScreen() at "/balances" in Shell {
  live viewer = await Server.team.viewer()
  live standings = await Server.balances.standings()
  live favors = await Server.balances.favors()
  live debt = @standings.sum(row => max(0, -row.balance))
  live credit = @standings.sum(row => max(0, row.balance))

  <title>"Balances · On-Call Favors"</title>
  <hgroup>
    <h1>"Balances"</h1>
    <p>
      "Covering a weekday earns 1 point, and a weekend day 2. You can pay a favor back to anyone."
    </p>
  </hgroup>
  <StandingsTable standings={@standings}/>
  <p class="muted total">
    "{words.points(@debt)} owing and {@credit} owed, so the team adds up to {words.signed(@credit - @debt)}."
  </p>
  <section class="stack">
    <h2>"Who has covered for whom"</h2>
    <FavorsTable favors={@favors} today={@viewer.today}/>
  </section>
}

// The table sorts by plain fields, and `index` leads back to the rest of the standing.
data Line { index: Int, name: Text, balance: Int, covered: Int, was_covered: Int }

pub Line is fields.Fields

view StandingsTable(standings: [Standing]) {
  live lines = List.filled_by(standings.size, index => {
    Standing { person, balance, covered, was_covered } = standings[index]
    Line { index, name: person.name, balance, covered, was_covered }
  })

  live columns = [
    data_table.column("name", "Teammate"),
    data_table.column("bar", "Owes · Is owed", sortable: false, has_data: false),
    data_table.column("balance", "Points", numeric: true),
    data_table.column("covered", "Days covered", numeric: true),
    data_table.column("was_covered", "Days handed off", numeric: true),
  ]
  live table = data_table.table(@lines, line => "{line.index}", @columns, is_paged: false)
  live widest = max(1, standings.map(row => row.balance.abs()).max() else 1)

  <data_table.Table table={@table} label="Balances" cards={false} class="standings">
    view cell(line, field) {
      match field {
        "name" => if standings.get(line.index) is some(row) { <Named person={row.person}/> }
        "bar" => <Bar balance={line.balance} widest={@widest}/>
        "balance" => <Balance points={line.balance}/>
        else => "{@table.cell_text(line, field)}"
      }
    }
  </data_table.Table>
}

// The bar grows from the middle: to the left for a debt, and to the right for a credit.
view Bar(balance: Int, widest: Int) {
  live percent = (balance.abs() * 50).ceil_div(widest)

  <div class="track" role="img" aria-label={words.standing(balance)}>
    <div
      class="bar"
      class.owes={balance < 0}
      class.owed={balance > 0}
      style.width="{@percent}%"
    ></div>
  </div>
}
