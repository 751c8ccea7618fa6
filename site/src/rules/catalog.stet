// The painted catalog, which keeps every bloom and its price for good.
import json { Json }
import ./genes { Look }
import ./market { Guilders }

// The price is what buyers offered on the day that the flower opened.
pub data Bloom { year: Int, bulb: Int, variety: Int, look: Look, price: Guilders }

pub type Catalog { pub readonly blooms: List<Bloom> = [] }
  // A bloom that's been painted is never changed or removed.
  claim every method { continues(self, old self) }

pub Catalog is Json

pub fn continues(later: Catalog, earlier: Catalog) -> Bool {
  later.blooms.size >= earlier.blooms.size
    and later.blooms[..earlier.blooms.size] == earlier.blooms[..]
}

pub fn Catalog.new() -> Catalog { Catalog {} }

pub fn Catalog.paint(edit self, blooms: [Bloom]) {
  claim @blooms == old @blooms + blooms

  @blooms.extend(blooms)
}

pub fn Catalog.has_plate(self, variety: Int, look: Look) -> Bool {
  @blooms.any(bloom => bloom.variety == variety and bloom.look == look)
}

// A page of the catalog. A variety has one for its plain blooms, and another for its broken ones.
pub data Plate { key number: Int, first: Bloom, blooms: List<Bloom> }

// The plates are numbered from 1, in the order that they were begun.
pub fn Catalog.plates(self) -> List<Plate> {
  // Every bloom has a plate, and only one.
  claim every bloom in @blooms {
    any plate in result { are_alike(plate.first, bloom) }
  }

  claim every later, plate in result {
    every earlier in 0..later { not are_alike(result[earlier].first, plate.first) }
  }

  // A plate has all the blooms of its kind, as they were recorded and in that order.
  claim every at, plate in result {
    plate.blooms == @blooms.filter(bloom => are_alike(plate.first, bloom))
      and plate.blooms.first() == plate.first
      and plate.number == at + 1
  }

  var plates = List<Plate>()
  for done, bloom in @blooms {
    invariant every earlier in @blooms[..done] {
      any plate in plates { are_alike(plate.first, earlier) }
    }

    invariant every later, plate in plates {
      every earlier in 0..later { not are_alike(plates[earlier].first, plate.first) }
    }

    invariant every at, plate in plates {
      plate.blooms == @blooms[..done].filter(it => are_alike(plate.first, it))
        and plate.blooms.first() == plate.first
        and plate.number == at + 1
    }

    if plates.find_where(plate => plate.shows(bloom.variety, bloom.look)) is some(at) {
      plates[at].blooms.push(bloom)
    } else {
      plates.push(Plate { number: plates.size + 1, first: bloom, blooms: [bloom] })
    }
  }

  plates
}

spec fn are_alike(a: Bloom, b: Bloom) -> Bool { a.variety == b.variety and a.look == b.look }

pub fn Plate.shows(self, variety: Int, look: Look) -> Bool {
  @first.variety == variety and @first.look == look
}

pub fn Plate.last_year(self) -> Int { (@blooms.last() else @first).year }
