// The painted catalog: a plate for each pattern of each variety, and behind it every bloom.
import widgets/dialog
import ../paint/tulip as tulip_paint
import ../play
import ../rules/catalog { Bloom, Plate }
import ../words
import ./heading

table Showing | label: Str {
  every_plate | "All"
  broken      | "Broken"
  plain       | "Plain"
  lost        | "Lost"
}

fn Showing.includes(self, plate: Plate) -> Bool {
  match self {
    :every_plate => true
    :broken => plate.first.look.is_broken()
    :plain => not plate.first.look.is_broken()
    :lost => bulbs_left(plate) == 0
  }
}

fn bulbs_left(plate: Plate) -> Int {
  play.current.garden.tulips.count((_, tulip) => plate.shows(tulip.bulb.variety, tulip.bulb.look()))
}

fn has_clean_sister(plate: Plate) -> Bool {
  play.current.garden.tulips.any(
    (_, tulip) => tulip.bulb.variety == plate.first.variety and not tulip.bulb.is_sick()
  )
}

fn title(plate: Plate) -> Text {
  words.title(play.current, plate.first.variety, plate.first.look)
}

fn years(plate: Plate) -> Text {
  if plate.first.year == plate.last_year() {
    "{plate.first.year}"
  } else {
    "{plate.first.year}–{plate.last_year()}"
  }
}

pub view Album() {
  var showing = Showing.every_plate
  var opened: Int? = none
  live plates = play.current.catalog.plates()
  live shown = @plates.filter(plate => @showing.includes(plate))

  <heading.Heading
    title="The Tulip Book"
    switches_label="Plates to show"
    choices={Showing.all}
    chosen={edit @showing}
  >
    view label(choice) { {choice.label} }
    <p id="tally" class="aside">
      "{play.current.catalog.blooms.size} blooms on {@plates.size} plates, each painted from life."
    </p>
  </heading.Heading>
  if @shown.is_empty() {
    <p class="aside">"None of your tulips has been lost yet."</p>
  }
  <div class="plates">
    for plate in @shown {
      <button id="plate-{plate.number}" class="plain plate" on.click={@opened = plate.number}>
        <PlateFace plate={plate}/>
      </button>
    }
  </div>
  if @plates.first_where(plate => @opened == plate.number) is some(plate) {
    <PlateDialog plate={plate} on.close={@opened = none}/>
  }
}

pub view PlateFace(plate: Plate) {
  live first = plate.first

  <span class="face">
    <span class="number">"{plate.number}"</span>
    if bulbs_left(plate) == 0 { <span class="lost">"lost"</span> }
    <tulip_paint.Plant
      look={@first.look}
      is_sick={@first.look.is_broken()}
      hand={tulip_paint.hand_for(@first.bulb, @first.year)}
      stem={1350}
    />
    <span class="caption">
      <span class="title">{title(plate)}</span>
      <span class="figures">"{years(plate)} · " <b>{words.money(@first.price)}</b></span>
    </span>
  </span>
}

view PlateDialog(plate: Plate, on.close) {
  <dialog.Dialog class="spread" aria-label={title(plate)} on.close={on.close()}>
    <div class="leaves">
      <div class="plate"><PlateFace plate={plate}/></div>
      <div class="record">
        <h2>{title(plate)}</h2>
        <p class="aside">{words.describe(plate.first.look)}</p>
        <p id="history">
          "{words.origin(play.current, plate.first.variety)} "
          match bulbs_left(plate) {
            0
              if has_clean_sister(
                plate
              ) => "None is left, but its clean sister would break the same way."
            0 => "It lives on only in this book."
            left => "You have {left.with_noun("bulb", "bulbs")}."
          }
        </p>
        <ul class="blooms" tabindex="0" aria-label="Every bloom">
          for bloom in plate.blooms key (bloom.year, bloom.bulb) { <Study bloom={bloom}/> }
        </ul>
        <button on.click={on.close()}>"Close"</button>
      </div>
    </div>
  </dialog.Dialog>
}

view Study(bloom: Bloom) {
  <li>
    <tulip_paint.Head look={bloom.look} hand={tulip_paint.hand_for(bloom.bulb, bloom.year)}/>
    <span>"{bloom.year} · {words.money(bloom.price)}"</span>
    if play.current.ledger.sale_of(bloom.bulb, bloom.year) is some(sale) {
      <b>"sold {words.money(sale.price)}"</b>
    }
  </li>
}
