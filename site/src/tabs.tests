// What tabs share, and what each keeps to itself, when they hear of each other's moves at once.
import test_tabs { css, open_tab, wait }
import ./steps {
  click_all, open_noon, past_fatou, rehearse, round_by_the_east, set_off, stalls_with, stride_to,
  traced,
}

with test_tabs

type Elsewhere = chalk | ask_niece | storm_off | finish_and_wash | open_another | forget_all

const chosen: List<Text> = ["Pick up violet fans", "Suspect Dede"]

// One tab has a cloth, a route and a suspect, while a second is busy with the same market.
fn expect_only_progress_to_be_shared(doings: [Elsewhere]) {
  (one, other) = (open_noon(), open_noon())
  click_all(one, ["Pass between Bisi and Coco", "I know who has the twin"] + chosen)
  var exits = 0, keeps_route = true, keeps_choices = true
  for doing in doings {
    match doing {
      :chalk => other.click("Chalk out Ama")
      :ask_niece => other.click("Ask your niece")
      :storm_off => if exits < 5 {
        rehearse(other, "scarlet suns", ["Leave by Kola Gate"])
        exits += 1
      }
      :finish_and_wash => {
        stride_to(other, "Fatou")
        expect one.texts(css(".verdict")) == other.texts(css(".verdict"))
        expect one.count(css(".figure.dye-scarlet")) == 1
        other.click("Wash the square and replay")
        (exits, keeps_route, keeps_choices) = (0, false, false)
      }
      :open_another => open_tab("/#noon-3").close()
      :forget_all => one.store(:local, "visits", none)
    }

    if exits == 5 { keeps_route = false }
    one.click("Noon")
    expect one.address() == "/#noon-1" and one.count(css(".heard")) == exits
    expect one.texts(css(".heard")) == other.texts(css(".heard"))
    expect stalls_with(one, ".chalk") == stalls_with(other, ".chalk")
    for choice in chosen {
      expect one.is_visible(css("[aria-label='{choice}'][aria-pressed=true]")) == keeps_choices
    }
  }

  if keeps_choices { one.click("Not yet") }
  expect one.is_enabled("Step back") == keeps_route
  if keeps_route { expect traced(one) == [(2, 0), (2, 1)] }
}

test "two tabs on one market share its exits" {
  (one, other) = (open_noon(), open_noon())
  set_off(one, "violet fans", round_by_the_east)
  set_off(other, "scarlet suns", past_fatou)
  wait(5s)
  expect one.is_visible("3 exits left") and other.is_visible("3 exits left")
  expect one.texts(css(".heard")) == other.texts(css(".heard"))
}

test "chalk in another tab leaves your route and your cloth alone" {
  (one, other) = (open_noon(), open_noon())
  click_all(one, ["Pick up violet fans", "Pass between Bisi and Coco"])
  other.click("Chalk out Ama")
  expect stalls_with(one, ".chalk") == [0]
  expect traced(one) == [(2, 0), (2, 1)]
  expect one.attribute("Pick up violet fans", "aria-pressed") == "true"
}

test "the button of the square that you're in doesn't lead to another tab's market" {
  (one, other) = (open_noon(), open_noon())
  one.click("Pass between Bisi and Coco")
  other.visit("/#noon-3")
  one.click("Noon")
  expect one.address() == "/#noon-1" and traced(one) == [(2, 0), (2, 1)]
}

test "a question that's waiting outlasts another tab's exit, but not its stride" {
  (one, other) = (open_noon(), open_noon())
  one.click("Ask about a stall")
  rehearse(other, "violet fans", past_fatou)
  expect one.is_visible("4 exits left") and one.is_visible("Ask about Ama")
  stride_to(other, "Fatou")
  expect not one.is_visible("Ask about Ama")
}

test "whatever another tab does, you keep what you've chosen for as long as it can be used" {
  set_time_limit(120s)
  doings = Elsewhere.all
  expect_only_progress_to_be_shared([doings[each(0..doings.size)], doings[each(0..doings.size)]])
}

test "a route goes with the last exit, and a cloth and a suspect with the stride" {
  set_time_limit(120s)
  expect_only_progress_to_be_shared(
    each(
      List.filled(4, Elsewhere.storm_off),
      List.filled(5, Elsewhere.storm_off),
      List.filled(1, Elsewhere.finish_and_wash),
    )
  )
}
