import ./paint/tulip
import ./rules/game { Game }

view Page() {
  <main>
    <h1>"The Broken Tulip"</h1>
    <tulip.Pigments/>
    for bloom in Game(0).catalog.blooms key bloom.bulb {
      <tulip.Plant
        look={bloom.look}
        is_sick={bloom.look.is_broken()}
        hand={tulip.hand_for(bloom.bulb, bloom.year)}
        stem={1500}
      />
    }
  </main>
}
