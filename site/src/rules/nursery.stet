// The trays where seeds grow into bulbs. They're kept under glass, away from the aphids.
import json { Json }
import ./genes { Genes }
import ./refusal { Refusal }
import ./varieties { Origin }

pub const tray_count = 3
pub const seeds_per_pod = 3
pub const years_to_flower = 3

// A seed has genes and nothing else, so it has no way to carry the sickness. The parents are
// varieties.
pub data Tray { mother: Int, father: Int, sown: Int, seeds: List<Genes> }

pub fn Tray.flowering_year(self) -> Int { @sown + years_to_flower }

pub fn Tray.origin(self) -> Origin { :raised(@mother, @father, @sown) }

pub fn Tray.seedlings(self) -> List<(Origin, Genes)> { @seeds.map(seed => (@origin(), seed)) }

pub type Nursery { pub readonly trays: List<Tray> = [] }
  claim @trays.size <= tray_count

pub Nursery is Json

pub fn Nursery.new() -> Nursery { Nursery {} }

pub fn Nursery.is_full(self) -> Bool { @trays.size == tray_count }

pub fn Nursery.sow(edit self, take tray: Tray) {
  claim fails == old @is_full()
  claim if fails { identical(self, old self) } else { @trays == old @trays + [tray] }

  if @is_full() { fail Refusal.no_free_tray }
  @trays.push(tray)
}

// Each seed that's old enough to flower in the given spring, with where it came from.
pub spec fn Nursery.seedlings_for(self, spring: Int) -> [(Origin, Genes)] {
  @trays
    .filter(tray => spring - tray.sown >= 3)
    .flat_map(
      tray => tray.seeds.map(seed => (Origin.raised(tray.mother, tray.father, tray.sown), seed))
    )
}

// Empties the trays whose seedlings are old enough to flower in the given spring.
pub fn Nursery.take_ready(edit self, spring: Int) -> List<Tray> {
  claim result == (old @trays).filter(tray => spring - tray.sown >= 3)
  claim @trays == (old @trays).filter(tray => spring - tray.sown < 3)

  ready = @trays.filter(tray => tray.flowering_year() <= spring)
  @trays.retain(tray => tray.flowering_year() > spring)
  ready
}
