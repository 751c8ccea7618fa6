// The garden that the page opens by itself, when it has no save that it can read.
import json
import test_tabs { BrowserTab, css, open_blank_tab, open_tab }
import ./helpers { sell_first, start_new_garden, text_of, turn_season }
import ./rules/game { Game }

with test_tabs

fn caller(tab: BrowserTab) -> Text { text_of(tab, ".offer .terms") }

test "the first caller is the same after a reload, and in a second tab" {
  tab = open_tab("/")
  tab.resize(390, 800)
  first = caller(tab)
  for _ in 0..3 {
    tab.reload()
    expect caller(tab) == first and tab.is_disabled("Undo")
    expect text_of(tab, "#first-step").starts_with("Choose a flower to begin.")
  }

  second = open_tab("/")
  expect caller(second) == first and caller(tab) == first and second.is_disabled("Undo")
  expect caller(open_tab("/", browser: "another")) != first
  start_new_garden(tab)
  expect caller(tab) != first and caller(second) == caller(tab)
}

test "after a refused save, a reload keeps the caller and the notice, and a move keeps the text" {
  tab = open_tab("/")
  tab.store(:unsent, "game", "damaged")
  tab.reload()
  first = caller(tab)
  tab.reload()
  expect caller(tab) == first and tab.has_text(css("#refused"), "couldn't be read")
  expect tab.stored(:unsent, "game") == "damaged"
  sell_first(tab)
  expect caller(tab) == first and tab.count(css("#refused")) == 0
  expect tab.stored(:unsent, "game.unread") == "damaged"
}

test "a garden that was played or dug up doesn't come back in place of a refused save" {
  tab = open_tab("/")
  var callers = Set.of([caller(tab)])
  for _ in 0..2 {
    if each(false, true) { start_new_garden(tab) } else { turn_season(tab) }
    tab.store(:unsent, "game", "damaged")
    tab.reload()
    callers.add(caller(tab))
  }

  expect callers.size == 3
}

test "a first move that couldn't be saved leaves the first caller for the reload" {
  tab = open_tab("/")
  first = caller(tab)
  tab.set_storage_full(true)
  turn_season(tab)
  expect caller(tab) == first and text_of(tab, ".sky h2") == "Autumn 1623"
  tab.reload()
  expect caller(tab) == first and text_of(tab, ".sky h2") == "Spring 1623"
}

test "a first move that changes nothing leaves the caller as it was" {
  tab = open_tab("/")
  if each(false, true) { tab.store(:unsent, "game", "damaged") }
  first = caller(tab)
  for target in [css("#plot-0"), "Rename", "Name it", "Undo"] {
    tab.click(target)
    expect caller(tab) == first
  }

  tab.reload()
  expect caller(tab) == first
}

test "two tabs that draw their luck at the same moment come to show one garden" {
  (first, second) = (open_tab("/"), open_tab("/"))
  first.store(:unsent, key, "1")
  for tab in [first, second] { expect text_of(tab, ".offer b") == "Madam Olycan" }
}

test "a stored luck that can't be read is replaced, once" {
  tab = open_tab("/")
  tab.store(:unsent, key, "damaged", is_heard: false)
  tab.reload()
  first = caller(tab)
  tab.reload()
  expect caller(tab) == first and tab.count(css("#refused")) == 0
}

test "an older version's game gives way as soon as a newer save is refused" {
  tab = open_blank_tab()
  tab.store(:local, "game", json.encode(Game(1)))
  tab.visit("/")
  tab.store(:unsent, "game", "damaged")
  first = caller(tab)
  tab.reload()
  expect caller(tab) == first
}

test "a move in a tab that's still open rescues a garden whose save has been damaged" {
  tab = open_tab("/")
  turn_season(tab)
  tab.store(:unsent, "game", "damaged")
  turn_season(tab)
  tab.reload()
  expect text_of(tab, ".sky h2") == "Spring 1624"
    and tab.stored(:unsent, "game.unread") == "damaged"
}

type OlderSave = absent | sound | damaged
type Step = reload | new_tab | turn_season | start_over | damage_save | remove_save
type Steps = List<Step> where it.size <= 5

// All that a tab shows of its garden, with any notice of a refused save.
fn garden_in(tab: BrowserTab) -> Text { text_of(tab, "main") }

test "however the browser's storage got as it is, opening the page changes no garden" (
  older: OlderSave,
  steps: Steps,
) {
  set_time_limit(120s)
  var tab = open_blank_tab()
  if older == :sound { tab.store(:local, "game", json.encode(Game(1))) }
  if older == :damaged { tab.store(:local, "game", "damaged") }
  tab.visit("/")
  var tabs: List<BrowserTab> = [tab]
  for step in steps + [:new_tab, :reload] {
    (seen, saved) = (garden_in(tab), tab.stored(:unsent, "game"))
    match step {
      :reload => tab.reload()
      :new_tab => {
        tab = open_tab("/")
        tabs.push(tab)
      }
      :turn_season => turn_season(tab)
      :start_over => start_new_garden(tab)
      :damage_save => {
        tab.store(:unsent, "game", "damaged")

        // A tab that has read the save keeps that garden, so the refusal comes when it's reloaded.
        if saved is not none and saved != "damaged" {
          for other in tabs { other.reload() }
        }
      }
      :remove_save => tab.store(:unsent, "game", none)
    }

    if step is :reload | :new_tab {
      expect garden_in(tab) == seen and tab.stored(:unsent, "game") == saved
    }

    for other in tabs { expect garden_in(other) == garden_in(tab) }
  }
}
