// Which garden the page opens. Saves that it refuses are in damaged_saves.tests.
import json
import test_tabs { BrowserTab, css, open_blank_tab, open_tab }
import ./helpers { caller, open_after_upgrade, start_new_garden, text_of, turn_season }
import ./rules/saves { from_save }
import ./staging { busy_game }

with test_tabs

test "the first caller is the same after a reload, and in a second tab" {
  tab = open_tab("/")
  tab.resize(390, 800)
  first = caller(tab)
  for _ in 0..3 {
    tab.reload()
    expect caller(tab) == first and tab.is_disabled("Undo")
    expect text_of(tab, "#first-step").starts_with("Choose a flower to begin.")
  }

  second = open_tab("/")
  expect caller(second) == first and caller(tab) == first and second.is_disabled("Undo")
  expect caller(open_tab("/", browser: "another")) != first
  start_new_garden(tab)
  expect caller(tab) != first and caller(second) == caller(tab)
}

test "a first move that couldn't be saved leaves the first caller for the reload" {
  tab = open_tab("/")
  first = caller(tab)
  tab.set_storage_full(true)
  turn_season(tab)
  expect caller(tab) == first and text_of(tab, ".sky h2") == "Autumn 1623"
  tab.reload()
  expect caller(tab) == first and text_of(tab, ".sky h2") == "Spring 1623"
}

test "a first move that changes nothing leaves the caller as it was" {
  tab = open_tab("/")
  if each(false, true) { tab.store(:unsent, "game", "damaged") }
  first = caller(tab)
  for target in [css("#plot-0"), "Rename", "Name it", "Undo"] {
    tab.click(target)
    expect caller(tab) == first
  }

  tab.reload()
  expect caller(tab) == first
}

test "two tabs that draw their luck at the same moment come to show one garden" {
  (first, second) = (open_tab("/"), open_tab("/"))
  first.store(:unsent, luck_key, "1")
  for tab in [first, second] { expect text_of(tab, ".offer b") == "Madam Olycan" }
}

test "a stored luck that can't be read is replaced, once" {
  tab = open_tab("/")
  tab.store(:unsent, luck_key, "damaged", is_heard: false)
  tab.reload()
  first = caller(tab)
  tab.reload()
  expect caller(tab) == first and tab.count(css("#refused")) == 0
}

// The page saved this after a commission was accepted, a pod was sown and a bulb was shelved.
const with_commissions: Str = embed "with_commissions.json"
const first_terms = "Mistress Visscher 3× market · due 1627 A marbled pointed tulip of any color"

test "a garden that's been saved opens with its commission, tray, shelf and lots" {
  tab = open_tab("/")
  tab.store(:unsent, "game", with_commissions)
  tab.reload()
  expect text_of(tab, ".held") == first_terms and text_of(tab, ".shelf .plot") == "Gouda 280 az"
  expect tab.texts(css(".trays li")) == ["Gouda × Catelijn flowers 1626", "empty", "empty"]
  expect tab.texts(css(".lot")) == [
    "Plain scarlet with a white base, pointed petals Clean, 160 azen Buy ƒ210",
    "Plain violet with a yellow base, cupped petals Clean, 150 azen Buy ƒ220",
    "Flamed scarlet on white, cupped petals Sick, 140 azen Buy ƒ369",
  ]
}

test "a garden with no move yet opens with the caller that its stored luck brings" {
  tab = open_tab("/")
  tab.store(:unsent, "opening_luck", "1", is_heard: false)
  tab.reload()
  expect caller(tab) == "Madam Olycan 3× market · due 1627 A feathered rose of any form"
}

test "an earlier version's game is carried on, and never takes a newer save's place" {
  saved = json.encode(busy_game())
  tab = open_after_upgrade(saved)
  expect text_of(tab, ".sky h2") == "Spring 1626" and tab.count(css("#refused")) == 0
  turn_season(tab)
  tab.reload()
  expect text_of(tab, ".sky h2") == "Autumn 1626" and tab.stored(:local, "game") == saved
}

// The busy game, as it was saved by the last version that had no commissions.
const before_commissions: Str = embed "before_commissions.json"

test "a garden from before commissions opens as it was, and the same moves still lead to it" {
  expect from_save(before_commissions) == busy_game()
}

test "a garden from before commissions meets its present year's caller" {
  tab = open_tab("/")
  tab.store(:unsent, "game", before_commissions)
  tab.reload()
  expect text_of(tab, ".sky h2") == "Spring 1626" and tab.count(css("#refused, .held")) == 0
  expect tab.has_text(css(".news"), "Widow Six has called")
  tab.click("Accept")
  tab.reload()
  expect text_of(tab, ".held")
    == "Widow Six 3× market · due 1630 A flamed cupped tulip of any color"
}

type OlderText = absent | sound | damaged
type Step = reload | new_tab | turn_season | start_over | damage_save | remove_save
type Steps = List<Step> where it.size <= 5

// All that a tab shows of its garden, with any notice of a refused save.
fn garden_in(tab: BrowserTab) -> Text { text_of(tab, "main") }

test "however the browser's storage got as it is, opening the page changes no garden" (
  older: OlderText,
  steps: Steps,
) {
  set_time_limit(120s)
  var tab = open_blank_tab()
  if older == :sound { tab.store(:local, "game", json.encode(Game(1))) }
  if older == :damaged { tab.store(:local, "game", "damaged") }
  tab.visit("/")
  var tabs: List<BrowserTab> = [tab]
  for step in steps + [:new_tab, :reload] {
    (seen, saved) = (garden_in(tab), tab.stored(:unsent, "game"))
    match step {
      :reload => tab.reload()
      :new_tab => {
        tab = open_tab("/")
        tabs.push(tab)
      }
      :turn_season => turn_season(tab)
      :start_over => start_new_garden(tab)
      :damage_save => {
        tab.store(:unsent, "game", "damaged")

        // A tab that has read the save keeps that garden, so the refusal comes when it's reloaded.
        if saved is not none and saved != "damaged" {
          for other in tabs { other.reload() }
        }
      }
      :remove_save => tab.store(:unsent, "game", none)
    }

    if step is :reload | :new_tab {
      expect garden_in(tab) == seen and tab.stored(:unsent, "game") == saved
    }

    for other in tabs { expect garden_in(other) == garden_in(tab) }
  }
}
