// The ledger, with a table of sales and one of commissions.
import ../play
import ../words
import ./heading
import ./ledger_commissions
import ./ledger_sales

table Showing | label: Str {
  sales       | "Sales"
  commissions | "Commissions"
}

pub view Ledger() {
  var showing = Showing.sales
  live ledger = play.current.ledger

  <heading.Heading
    title="The Ledger"
    switches_label="Records to show"
    choices={Showing.all}
    chosen={edit @showing}
  >
    view label(choice) { {choice.label} }
    <p id="takings" class="aside">
      "{@ledger.sales.size.with_noun("flower", "flowers")} sold for {words.money(@ledger.takings())}. "
      "Buyers go by looks alone, and never forget what they've already bought."
    </p>
  </heading.Heading>
  <div class="panel book">
    match @showing {
      :sales => <ledger_sales.Table/>
      :commissions => <ledger_commissions.Table/>
    }
  </div>
}
