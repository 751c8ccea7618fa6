// Saving seed: choosing the pollen, and watching the trays.
import widgets/dialog
import ../paint/tulip as tulip_paint
import ../play
import ../rules/game
import ../rules/garden { Tulip }
import ../rules/nursery { Tray }
import ../rules/bulb
import ../words

pub view PollenDialog(mother_id: Int, mother: Tulip, on.close) {
  <dialog.Dialog class="pollen" aria-label="Choose the pollen" on.close={on.close()}>
    <h2>"Whose pollen for {words.bulb_title(play.current, mother.bulb)}?"</h2>
    <p>
      "You'll get {nursery.seeds_per_pod} clean seedlings, which can flower in {play.current.year + nursery.years_to_flower}. "
      "Each takes every trait from one parent or the other, and one in five comes a shade deeper."
    </p>
    <p class="aside">
      "The pod costs this bulb {bulb.seed_cost} azen, and it can't be sold this spring."
    </p>
    if is_too_late() {
      <p class="late">"They'll flower too late for the trade, which ends in {game.last_year}."</p>
    }
    <div class="fathers">
      for (id, father) in play.current.pollen_for(mother_id) key id {
        <button
          class="plain father"
          on.click={
            play.sow(mother_id, id)
            on.close()
          }
        >
          <tulip_paint.Head
            look={father.look()}
            hand={tulip_paint.hand_for(id, play.current.year)}
          />
          if id == mother_id { "Its own" } else { {play.current.varieties[father.variety].name} }
        </button>
      }
    </div>
    <footer><button on.click={on.close()}>"Cancel"</button></footer>
  </dialog.Dialog>
}

fn is_too_late() -> Bool {
  play.current.fortune is none and play.current.year + nursery.years_to_flower > game.last_year
}

pub view Trays() {
  <section class="panel" aria-label="Seed trays">
    <h2>"Seed trays"</h2>
    <ul class="trays">
      for place in 0..nursery.tray_count {
        <li>
          if play.current.nursery.trays.get(place) is some(tray) {
            <Sprouts age={play.current.year - tray.sown}/>
            <span>{parents(tray)}</span>
            <b>"flowers {tray.flowering_year()}"</b>
          } else {
            <Sprouts age={none}/>
            <span class="aside">"empty"</span>
          }
        </li>
      }
    </ul>
  </section>
}

fn parents(tray: Tray) -> Text { words.parents(play.current, tray.mother, tray.father) }

view Sprouts(age: Int?) {
  <svg viewBox="0 0 90 46" aria-hidden="true">
    if age is some(years) {
      for seed in 0..nursery.seeds_per_pod {
        <path
          class="sprout"
          transform="translate({22 + 23 * seed} 34) scale({0.4 + 0.3 * F64(years)})"
          d="M0 0Q-8-16-3-32Q3-16 0 0Q3-14 11-19Q9-6 0 0Z"
        />
      }
    }
    <path class="earth" d="M9 33Q45 27 81 33Z"/>
    <path class="pan" d="M5 32H85V36H82L79 45H11L8 36H5Z"/>
  </svg>
}
