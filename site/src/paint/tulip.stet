// The paintings of tulips. Their colors are in tulip.css.
import random
import ../rules/genes { Look }
import ./blade { Blade, Point, edge }
import ./petals

// Each bloom is painted by a hand of its own, so no two are alike.
pub fn hand_for(bulb: Int, year: Int) -> Int { bulb * 10_000 + year }

// The shading that every painting shares. It's drawn once on the page.
pub view Pigments() {
  <svg class="pigments" aria-hidden="true">
    <radialGradient id="petal-light" cx="0.36" cy="0.34" r="0.78">
      <stop offset="0" stop-color="#fff" stop-opacity="0.26"/>
      <stop offset="0.45" stop-color="#fff" stop-opacity="0"/>
      <stop offset="0.5" stop-color="#3b2118" stop-opacity="0"/>
      <stop offset="1" stop-color="#3b2118" stop-opacity="0.34"/>
    </radialGradient>
    <linearGradient id="leaf-light">
      <stop offset="0" stop-color="#93ad7c"/>
      <stop offset="1" stop-color="#527557"/>
    </linearGradient>
  </svg>
}

// Just the flower, as for a label.
pub view Head(look: Look, hand: Int) {
  <svg class="head" viewBox="-660 -1220 1320 1320" aria-hidden="true">
    <Flower look={look} hand={hand}/>
  </svg>
}

// A whole plant, on a stem of the given height. One with no look has only its leaves.
pub view Plant(look: Look?, is_sick: Bool, hand: Int, stem: F64) {
  live lean = F64(hand * 37 % 13 - 6)

  <svg class="plant" viewBox="-900 {-stem - 1240.0} 1800 {stem + 1280.0}" aria-hidden="true">
    if look is some(seen) {
      <path class="stem" d="M0 0Q{@lean * -14.0} {stem * -0.55} {@lean * 12.0} {-stem}"/>
      <g transform="translate({@lean * 12.0} {-stem}) rotate({@lean})">
        <g class="opening"><Flower look={seen} hand={hand}/></g>
      </g>
    }
    <Leaves is_sick={is_sick} hand={hand} height={stem * 0.72 + 340.0}/>
  </svg>
}

view Flower(look: Look, hand: Int) {
  <g
    class="flower"
    data-color={look.color}
    data-ground={look.ground}
    data-form={look.form}
    data-streak={look.streak}
  >
    for depth, petal in petals.petals(look, hand) key depth {
      <path class="body" d={petal.outline}/>
      <path class="wash" d={petal.wash}/>
      <path class="marks" d={petal.marks}/>
      <path class="accents" d={petal.accents}/>
      <path class="veins" d={petal.veins}/>
      if depth < 2 { <path class="inside" d={petal.outline}/> }
      <path class="rim" fill="url(#petal-light)" d={petal.outline}/>
    }
  </g>
}

view Leaves(is_sick: Bool, hand: Int, height: F64) {
  for side, blade in [leaf(height, hand), leaf(height * 0.82, hand + 1).mirrored()] key side {
    <path class="leaf" fill="url(#leaf-light)" d={blade.outline()}/>
    if is_sick { <path class="mottle" d={mottling(blade, hand + side)}/> }
    <path class="veins" d="{blade.vein(0.0)}{blade.vein(-0.5)}{blade.vein(0.5)}"/>
  }
}

fn leaf(height: F64, hand: Int) -> Blade {
  var brush = random.new(hand)
  reach = petals.spread(620, 840, edit brush)
  Blade {
    tip: Point { x: -reach, y: -height * petals.spread(0.85, 1.0, edit brush) },
    left: edge(-520, -height * 0.1, -reach * 0.62, -height * 0.66),
    right: edge(-20, -height * 0.45, -reach * 0.3, -height * 0.86),
  }
}

fn mottling(blade: Blade, hand: Int) -> Text {
  var brush = random.new(hand)
  blade.paint(petals.marbling(8, edit brush))
}
