// The ledger's table of sales: every sale, and what has become of each price since.
import fields
import extra/data_table
import ../paint/tulip as tulip_paint
import ../play
import ../rules/game { Game }
import ../words

data Row {
  bulb: Int,
  year: Int,
  tulip: Text,
  pattern: Text,
  collector: Text?,
  paid: Int,
  today: Int,
}

Row is fields.Fields

// The newest sale comes first.
fn rows(game: Game) -> List<Row> {
  game.ledger.sales.reversed().map(sale => Row {
    bulb: sale.bulb,
    year: sale.year,
    tulip: words.title(game, sale.variety, sale.look),
    pattern: words.describe(sale.look),
    collector: sale.call?.collector.label,
    paid: sale.price,
    today: game.ledger.offer(sale.look),
  })
}

pub view Table() {
  live columns = [
    data_table.column("year", "Year", width: 90),
    data_table.column("tulip", "Tulip", width: 290),
    data_table.column("pattern", "Pattern"),
    data_table.column("paid", "Sold for", width: 110, numeric: true),
    data_table.column("today", "The next would fetch", width: 190, numeric: true),
  ]
  live table = data_table.table(rows(play.current), row => "{row.bulb}", @columns, is_paged: false)

  <data_table.Table
    table={@table}
    label="Sales"
    empty="Nothing has been sold yet. Choose a flower in spring."
  >
    view cell(row, field) {
      match field {
        "year" => "{row.year}"
        "tulip" => <Named row={row}/>
        "pattern" => "{row.pattern}"
        "paid" => <b>{words.money(row.paid)}</b>
        else => "{words.money(row.today)}"
      }
    }
  </data_table.Table>
}

view Named(row: Row) {
  <span class="named">
    if play.current.ledger.sale_of(row.bulb, row.year) is some(sale) {
      <tulip_paint.Head look={sale.look} hand={tulip_paint.hand_for(sale.bulb, sale.year)}/>
    }
    <span>
      {row.tulip}
      if row.collector is some(collector) { " " <small>"to {collector}"</small> }
    </span>
  </span>
}
