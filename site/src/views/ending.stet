// The reckoning, when the trade ends.
import widgets/dialog
import ../play
import ../rules/ambitions { Ambition }
import ../rules/catalog { Plate }
import ../rules/game
import ../words
import ./album

pub view Reckoning(fortune: Int) {
  live met = Ambition.all.count(ambition => ambition.is_met(play.current))
  live plates = play.current.catalog.plates()
  live forfeited = play.current.commissions.forfeited_in(game.last_year)

  <dialog.AlertDialog
    class="reckoning"
    aria-label="The reckoning"
    on.close={play.dismiss_reckoning()}
  >
    <p class="aside">"Haarlem, {game.last_year}. At the auction in the tavern, nobody bids."</p>
    <h2>"You leave the trade with {words.money(fortune)}"</h2>
    if not @forfeited.is_empty() {
      <p id="forfeits" class="aside">
        "That's after a forfeit of {words.money(@forfeited.sum(it => it.forfeit()))}, for "
        "{@forfeited.size.with_noun("unfilled commission", "unfilled commissions")}."
      </p>
    }
    <p id="verdict">
      "It buys {ambitions.best_home(fortune).label}. You met {@met} of {Ambition.all.size} ambitions, "
      "and your book holds {@plates.size} plates. These were the finest."
    </p>
    <div class="finest">
      for plate in finest(@plates) { <album.PlateFace plate={plate}/> }
    </div>
    <p class="aside">"No more collectors will call, but the market pays as it always did."</p>
    <footer>
      <button on.click={play.ask_to_start_over()}>"Start a new garden"</button>
      <button class="primary" autofocus on.click={play.dismiss_reckoning()}>
        "Keep gardening"
      </button>
    </footer>
  </dialog.AlertDialog>
}

fn finest(plates: [Plate]) -> List<Plate> {
  var ranked = plates.sorted_by(plate => -plate.first.price)
  ranked.truncate(3)
  ranked
}
