import ../staging { holding, idled, lifted, van_der_eyck, with_bulb }

fn marks(game: Game) -> List<(Int, Mark)> {
  game.garden.tulips.keys().filter_map(id => mark(game, game.garden.tulip(id)).map(it => (id, it)))
}

test "the broken Goudas are wanted as they are, and the clean one if it breaks" {
  game = lifted(holding(:broken_color(:flamed, :crimson)))
  expect marks(game) == [(0, :wanted), (1, :wanted), (4, :wanted_if_broken)]
  expect buyers(game, game.garden.tulip(4))
    == [Buyer { call: game.commissions.held()[0], must_break: true, bid: 1476 }]
}

test "a clean bulb isn't marked for its streak until its variety has flowered broken" {
  // Bulbs 2 and 6 are Liefkens, which breaks feathered. Only the first is near the sick.
  var game = lifted(holding(:broken_color(:feathered, :rose)))
  while not game.garden.tulip(2).bulb.is_sick() {
    expect marks(game) == []
    game.wait_for_spring()
    game.lift()
  }

  expect marks(game) == [(2, :wanted), (6, :wanted_if_broken)]
}

test "a bulb that sickened while too light to flower isn't marked for its unseen streak" {
  autumn = lifted(holding(:broken_color(:marbled, :violet)))
  var sick = copy autumn.garden.tulip(van_der_eyck).bulb
  sick.infect()
  var game = with_bulb(autumn, van_der_eyck, sick)
  expect marks(game) == []
  game.wait_for_spring()
  game.lift()
  expect marks(game) == [(van_der_eyck, :wanted)]
}

test "a seedling isn't marked until it has flowered" {
  var game = holding(:plain(:violet, :cup))
  game.sow(van_der_eyck, van_der_eyck)
  game = lifted(idled(game, until: 1625))
  violets = [9, 10, 11].filter(id => game.garden.tulip(id).bulb.genes.color == :violet)
  expect marks(game) == [(van_der_eyck, :wanted)]
  game.move(violets[0], 11)
  game.wait_for_spring()
  game.lift()
  expect marks(game) == [(van_der_eyck, :wanted), (violets[0], :wanted)]
}
