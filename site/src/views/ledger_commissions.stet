// The ledger's table of commissions: every one that's been accepted, and how it ended.
import fields
import extra/data_table
import ../play
import ../rules/commissions { Commission }
import ../rules/game { Game }
import ../words
import ./commissions as board

data Row { year: Int, collector: Text, wish: Text, due: Int, ending: Text }
Row is fields.Fields

// The newest commission comes first.
fn rows(game: Game) -> List<Row> {
  game.commissions.accepted.reversed().map(commission => Row {
    year: commission.call.year,
    collector: commission.call.collector.label,
    wish: words.capitalized(words.wish(commission.call.wish)),
    due: commission.call.due(),
    ending: ending(game, commission),
  })
}

fn ending(game: Game, commission: Commission) -> Text {
  match commission.outcome {
    :open => "Still open"
    :forfeited(paid) => "Forfeited {words.money(paid)} in {commission.call.due()}"
    :delivered => {
      sale = game.ledger.sales.first_where(it => it.call == commission.call)
        else panic("every delivery is in the ledger")
      tulip = words.title(game, sale.variety, sale.look)
      "Delivered {tulip} in {sale.year}, for {words.money(sale.price)}"
    }
  }
}

pub view Table() {
  live columns = [
    data_table.column("year", "Called", width: 100),
    data_table.column("collector", "Collector", width: 220),
    data_table.column("wish", "Wish"),
    data_table.column("due", "Due", width: 90),
    data_table.column("ending", "How it ended"),
  ]
  live table = data_table.table(rows(play.current), row => "{row.year}", @columns, is_paged: false)

  <data_table.Table table={@table} label="Commissions" empty="You haven't accepted a commission.">
    view cell(row, field) {
      match field {
        "year" => "{row.year}"
        "collector" => <Caller row={row}/>
        "wish" => <span class="sentence">{row.wish}</span>
        "due" => "{row.due}"
        else => <span class="sentence">{row.ending}</span>
      }
    }
  </data_table.Table>
}

view Caller(row: Row) {
  <span class="caller">
    if play.current.commissions.accepted.first_where(it => it.call.year == row.year)
        is some(commission) {
      <board.Painting call={commission.call}/>
    }
    {row.collector}
  </span>
}
