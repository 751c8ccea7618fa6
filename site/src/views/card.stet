// The card for the chosen tulip: its portrait, its prospects, and what can be done with it.
import icons { Icon }
import ../paint/bulb as bulb_paint
import ../paint/tulip as tulip_paint
import ../play
import ../rules/bulb { Bulb }
import ../rules/garden { Tulip }
import ../rules/genes { Look, Streak }
import ../rules/wanted { Buyer }
import ../selection
import ../words
import ./naming
import ./seeds

// A tulip has been pressed, in its plot or on the shelf.
pub fn press(id: Int) {
  if selection.id == id { return close() }
  if selection.can_swap_with(id) {
    // A bulb that leaves the shelf takes its button with it, so the keyboard follows it.
    if play.current.garden.tulips.get(id)?.plot is none { return_focus() }
    return play.swap_with(id)
  }

  selection.choose(id)
  Window.focus("card")
}

pub fn close() {
  return_focus()
  selection.clear()
}

// Puts the keyboard back on the chosen tulip's place, before its card goes.
fn return_focus() {
  id = selection.id else return
  Window.focus(if selection.tulip?.plot is some(plot) { "plot-{plot}" } else { "shelved-{id}" })
}

pub view Card(id: Int, tulip: Tulip) {
  live look = play.current.known_look(tulip.bulb)
  live buyers = wanted.buyers(play.current, tulip)

  <aside
    id="card"
    class="panel tulip-card"
    tabindex="-1"
    aria-label="The chosen tulip"
    style.--buyer-rows={@buyers.size}
  >
    <button class="ghost icon close" aria-label="Close" on.click={close()}>
      <Icon name={icons.x}/>
    </button>
    <Portrait id={id} tulip={tulip}/>
    <div class="heading">
      <naming.Title bulb={tulip.bulb}/>
      <p class="aside">
        if @look is some(look) { {words.describe(look)} } else { "Nobody has seen its flower yet" }
      </p>
    </div>
    <Scale bulb={tulip.bulb}/>
    <dl>
      if not @buyers.is_empty() {
        <dt>"Wanted"</dt>
        <dd id="buyers">
          for buyer in @buyers key buyer.call.year { <p>{terms(buyer, tulip.bulb)}</p> }
        </dd>
      }
      <dt>"Health"</dt>
      <dd id="health">{health(tulip.bulb)}</dd>
      <dt>"Outlook"</dt>
      <dd id="outlook">{outlook(tulip)}</dd>
      if @look is some(look) {
        <dt>"Price"</dt>
        <dd id="price">{words.demand(play.current, look)}</dd>
      }
      if @look is some(look) and not look.is_broken() {
        <dt>"If broken"</dt>
        <dd id="promise">{promise(tulip.bulb)}</dd>
      }
    </dl>
    <div class="choices">
      <span class="more" aria-hidden="true">"Scroll for more"<Icon name={icons.arrow_down}/></span>
      if play.is_spring {
        <SpringChoices id={id} tulip={tulip}/>
      } else {
        <AutumnChoices id={id} tulip={tulip}/>
      }
    </div>
  </aside>
}

view Portrait(id: Int, tulip: Tulip) {
  live is_hidden = play.is_spring and not tulip.will_flower()

  <div class="portrait">
    <tulip_paint.Plant
      look={if @is_hidden { none } else { play.current.known_look(tulip.bulb) }}
      is_sick={tulip.bulb.is_sick()}
      hand={tulip_paint.hand_for(id, play.current.year)}
      stem={1050}
    />
    <bulb_paint.Drawing bulb={tulip.bulb}/>
  </div>
}

// The bulb's weight, against the weights that it needs to flower and to divide.
view Scale(bulb: Bulb) {
  <div class="scale">
    <p><b id="weight">"{bulb.weight} azen"</b></p>
    <div class="beam">
      <div
        class="load"
        class.sick={bulb.is_sick()}
        style.width="{percent_of_scale(bulb.weight)}%"
      ></div>
      for (weight, label) in ticks key weight {
        <span class="tick" style.left="{percent_of_scale(weight)}%">"{label} {weight}"</span>
      }
    </div>
  </div>
}

const ticks: List<(Int, Text)> = [
  (bulb.flowering_weight, "flowers"),
  (bulb.dividing_weight, "divides"),
]

fn percent_of_scale(weight: Int) -> Int { weight * 100 / bulb.greatest_weight }

fn terms(buyer: Buyer, bulb: Bulb) -> Text {
  offer = "{buyer.call.collector.label} would pay {words.money(buyer.bid)}"
  if buyer.must_break {
    "{offer} if it breaks."
  } else if bulb.is_sick() {
    "{offer} as it is."
  } else {
    "{offer} if it stays clean."
  }
}

fn health(bulb: Bulb) -> Text {
  if bulb.is_sick() {
    year = if play.is_spring { "this year" } else { "next year" }
    "Sick. It will cost {bulb.toll()} azen {year}, and more each year after."
  } else {
    "Clean and {bulb.genes.vigor.name}. It stores {bulb.genes.vigor.gain} azen a year."
  }
}

// What a clean tulip would fetch if it sickened. Its streak is a secret until it's been seen.
fn promise(bulb: Bulb) -> Text {
  ledger = play.current.ledger
  var broken = copy bulb
  broken.infect()
  if play.current.known_look(broken) is some(look) and look.streak is some(streak) {
    return "{words.money(ledger.offer(look))}, {streak.name}."
  }

  offers = Streak.all.map(streak => ledger.offer(Look { ..bulb.look(), streak })).sorted()
  "{words.money(offers[0])} to {words.money(offers[offers.size - 1])}, by how it breaks."
}

fn outlook(tulip: Tulip) -> Text {
  next_lifting = play.current.year + if play.is_spring { 0 } else { 1 }
  place = if tulip.plot is none { "Left on the shelf" } else { "Left here" }
  later = tulip.lifted() else return "{place}, it will wither in {next_lifting}."
  weighing = "{place}, it will weigh {later.bulb.weight} in autumn {next_lifting}"
  if tulip.bulb.is_sick() {
    "{weighing} and wither in {next_lifting + tulip.liftings_left()}."
  } else if not play.is_spring and tulip.plot is some(plot) and play.current.garden.risk(plot) > 0 {
    "{weighing}, unless it sickens."
  } else {
    "{weighing}."
  }
}

view SpringChoices(id: Int, tulip: Tulip) {
  var is_choosing_pollen = false
  live calls = play.current.calls_for(tulip)

  if tulip.plot is none {
    <p class="aside">"It can be planted in autumn."</p>
  } else if not tulip.will_flower() {
    <p class="aside">"It's too light to flower this year."</p>
  } else if tulip.is_seeding {
    <p class="aside">"It's been left to ripen its pod."</p>
  } else {
    for call in @calls {
      <button
        class="primary delivery"
        on.click={
          return_focus()
          play.deliver(id, call)
        }
      >
        "Deliver to {call.collector.label} for {words.money(play.current.ledger.bid(call, tulip.bulb.look()))}"
      </button>
    }
    <button
      class.primary={@calls.is_empty()}
      on.click={
        return_focus()
        play.sell(id)
      }
    >
      "Sell for {words.money(play.current.ledger.offer(tulip.bulb.look()))}"
    </button>
    <button disabled={play.current.nursery.is_full()} on.click={@is_choosing_pollen = true}>
      if play.current.nursery.is_full() { "No free tray" } else { "Save seed…" }
    </button>
    if @is_choosing_pollen {
      <seeds.PollenDialog mother_id={id} mother={tulip} on.close={@is_choosing_pollen = false}/>
    }
  }
}

view AutumnChoices(id: Int, tulip: Tulip) {
  live share = tulip.bulb.daughter_weight()
  live is_daughter_light = tulip.bulb.can_divide() and not tulip.bulb.daughter_can_flower()

  <p id="placing" class="aside" aria-live="polite">
    if selection.is_swapping {
      "Now choose the bulb to change places with."
    } else {
      "Choose an empty plot to plant it there."
    }
  </p>
  if @is_daughter_light {
    <p id="light-daughter" class="aside">
      "Its daughter would be too light to flower next spring."
    </p>
  }
  <button
    class="primary"
    disabled={not tulip.bulb.can_divide()}
    aria-describedby={if @is_daughter_light { "light-daughter" } else { none }}
    on.click={play.divide(id)}
  >
    if tulip.bulb.can_divide() {
      "Divide into {tulip.bulb.weight - @share} and {@share}"
    } else {
      "Too light to divide"
    }
  </button>
  <button
    aria-pressed={selection.is_swapping}
    on.click={
      selection.toggle_swapping()
      if selection.is_swapping { return_focus() }
    }
  >
    "Swap…"
  </button>
  if tulip.plot is not none {
    <button on.click={play.move(id, none)}>"Shelve"</button>
  } else {
    <button on.click={play.compost(id)}>"Compost"</button>
  }
}
