// The garden itself. In spring it shows flowers and their prices, and in autumn bulbs and their
// weights.
import icons { Icon }
import widgets/toasts
import ../paint/bulb as bulb_paint
import ../paint/town
import ../paint/tulip as tulip_paint
import ../play
import ../rules/beds { Bed, Plot }
import ../rules/game
import ../rules/garden { Tulip }
import ../rules/wanted
import ../selection
import ../words
import ./card
import ./carrying
import ./commissions
import ./marks

pub view Scene() {
  <section class="scene" data-season={play.current.season} aria-label="The garden">
    <header class="sky">
      <town.Skyline/>
      <h2>"{play.current.season.label} {play.current.year}"</h2>
      <button class="primary" on.click={play.turn_season()}>
        if play.is_spring { "Lift the bulbs" } else { "Wait for spring" }
        <Icon name={icons.arrow_right}/>
      </button>
      <commissions.CallerNotice/>
    </header>
    <div class="grounds">
      for bed in Bed.all { <BedRow bed={bed}/> }
    </div>
  </section>
}

view BedRow(bed: Bed) {
  <div class="bed" role="group" aria-label={bed.label}>
    <h3>
      {bed.label}
      if bed.richness > 0 { <small>" · soil adds {bed.richness} azen"</small> }
    </h3>
    <div class="plots">
      if bed == :canal and not play.current.garden.has_canal_bed {
        <Meadow/>
      } else {
        for plot in bed.plots() { <PlotButton plot={plot}/> }
      }
    </div>
  </div>
}

view Meadow() {
  <div class="meadow">
    <svg aria-hidden="true">
      <pattern id="grass" width="137" height="71" patternUnits="userSpaceOnUse">
        <path
          class="tuft"
          d="M16 24l-4-8m4 8v-11m0 11l4-8M70 60l-4-8m4 8v-11m0 11l4-8M112 34l-3-7m3 7l3-8"
        />
        <circle class="daisy" cx="52" cy="19" r="2.4"/>
        <circle class="daisy" cx="119" cy="58" r="2.4"/>
      </pattern>
      <rect width="100%" height="100%" fill="url(#grass)"/>
    </svg>
    <p>"Six more plots lie fallow by the canal."</p>
    <button disabled={play.current.purse() < game.lease_price} on.click={play.lease_canal_bed()}>
      "Lease them for {words.money(game.lease_price)}"
    </button>
  </div>
}

view PlotButton(plot: Plot) {
  live occupant = play.current.garden.occupant(plot)
  live tulip = if @occupant is some(id) { play.current.garden.tulips.get(id) } else { none }
  live risk = play.current.garden.risk(plot)
  live is_at_risk = not play.is_spring and @risk > 0 and @tulip?.bulb.is_sick() != true
  live is_inviting = @occupant is none and selection.tulip is not none and not play.is_spring

  fn press() {
    if @occupant is some(id) {
      card.press(id)
    } else if selection.id is some(id) and selection.tulip is not none {
      play.move(id, plot)
    } else {
      toasts.show("This plot is empty. In autumn, choose a bulb and then a plot to plant it in.")
    }
  }

  <button
    id="plot-{plot}"
    class="plain plot"
    style.--along={plot % beds.plots_per_bed}
    class.at-risk={@is_at_risk}
    aria-pressed={@occupant is not none and @occupant == selection.id}
    class.aimed={carrying.aim == :plot(plot)}
    on.click={press()}
    on.pointerdown={if @occupant is some(id) { carrying.press(id, event) }}
  >
    <span class="sr-only">"Plot {plot + 1}"</span>
    if @occupant is some(id) and @tulip is some(tulip) {
      if play.is_spring {
        <Growing id={id} tulip={tulip}/>
      } else {
        <Lifted id={id} tulip={tulip}/>
      }
    }
    if @is_inviting { <span class="tag invitation">"Plant here"</span> }
    if @is_at_risk {
      <span class="risk">
        <Icon name={icons.bug}/>"{@risk}%"<span class="sr-only">" risk"</span>
      </span>
    }
  </button>
}

pub view Shelf() {
  live shelved = play.current.garden.shelf()

  <section class="panel shelf" class.aimed={carrying.aim == :shelf} aria-label="The shelf">
    <h2>"The shelf"</h2>
    if @shelved.is_empty() {
      <p class="aside">"New bulbs wait here to be planted."</p>
    } else {
      <div class="boards">
        for id, tulip in @shelved key id {
          <button
            id="shelved-{id}"
            class="plain plot"
            aria-pressed={selection.id == id}
            on.click={card.press(id)}
            on.pointerdown={carrying.press(id, event)}
          >
            <Lifted id={id} tulip={tulip}/>
          </button>
        }
      </div>
    }
  </section>
}

view Growing(id: Int, tulip: Tulip) {
  live look = if tulip.will_flower() { some(tulip.bulb.look()) } else { none }

  <span class="picture">
    <tulip_paint.Plant
      look={@look}
      is_sick={tulip.bulb.is_sick()}
      hand={tulip_paint.hand_for(id, play.current.year)}
      stem={760}
    />
  </span>
  if not play.current.calls_for(tulip).is_empty() { <marks.Star mark={:wanted}/> }
  <span class="tag" class.broken={tulip.bulb.is_sick()}>
    <span class="name">{play.current.varieties[tulip.bulb.variety].name}</span>
    <b>
      if tulip.is_seeding {
        "in seed"
      } else if @look is some(look) {
        {words.money(play.current.ledger.offer(look))}
      } else {
        "leaves"
      }
    </b>
  </span>
}

// A bulb, with a picture of its flower if that's known.
view Lifted(id: Int, tulip: Tulip) {
  <span class="picture" class.carried={carrying.carried == id}>
    <span class="lifted"><bulb_paint.Drawing bulb={tulip.bulb}/></span>
    <span class="likeness">
      if play.current.known_look(tulip.bulb) is some(look) {
        <tulip_paint.Head look={look} hand={id}/>
      } else {
        "?"
      }
    </span>
  </span>
  if wanted.mark(play.current, tulip) is some(mark) { <marks.Star mark={mark}/> }
  <span class="tag" class.broken={tulip.bulb.is_sick()}>
    <span class="name">{play.current.varieties[tulip.bulb.variety].name}</span>
    <b>"{tulip.bulb.weight} az"</b>
    if tulip.bulb.is_sick() { <span class="sr-only">"sick"</span> }
  </span>
  if selection.can_swap_with(id) {
    <span class="swappable"><span class="sr-only">"Swap with this"</span></span>
  }
}
