// Two tabs do things at random, and what Start from lists is compared with a plain account of it.
import random
import test_tabs { BrowserTab, open_tab, role, wait }
import ./building { Building }
import ./cities { City }
import ./design { Design }
import ./helpers { choose, earlier_cities, show, shown_city }

with test_tabs

type Step = adjust | restyle | surprise | sample | bring_back | remove | undo | reload

// `made` has the buildings of every sample and surprise, and `kept` has each city by its name.
type Account { made: List<List<Building>>, kept: Map<Text, Design> = Map(), last_number: Int = 0 }

fn Account.keep(edit self, city: Design) {
  if @kept.values().has(city) { return }
  @last_number += 1
  @kept["My earlier city {@last_number}"] = city
}

fn Account.keep_if_own(edit self, city: Design) {
  if not city.buildings.is_empty() and not @made.has(city.buildings) { @keep(city) }
}

fn Account.take_step(edit self, tab: BrowserTab, edit dice: random.Rng) {
  step = Step.all[dice.below(Step.all.size)]
  var before = shown_city(tab)
  if step is :adjust | :surprise | :sample and dice.below(4) == 0 {
    tower = Building { kind: :tower, width: 12, height: 6 + 3 * dice.below(2), depth: 6 }
    @keep(before)
    before = Design { buildings: [tower] }
    show(tab, before)
  }

  match step {
    :adjust => if before.buildings.is_empty() {
      tab.click("Add stairs")
    } else {
      tab.type("Height", "{30 + 3 * dice.below(3)}")
    }
    :restyle => {
      tab.click("Paper and greeting")
      tab.click(["A6", "Square", "Snow on pine", "Easy to cut", "Moon"][dice.below(5)])
      tab.click("Buildings")
    }
    :surprise => {
      tab.click("Surprise me")
      @keep_if_own(before)
      @made.push(shown_city(tab).buildings)
    }
    :sample => {
      choose(tab, [City.blank, City.castle][dice.below(2)].label)
      @keep_if_own(before)
    }
    :bring_back => if not @kept.is_empty() {
      name = @kept.keys()[dice.below(@kept.size)]
      choose(tab, name)
      expect shown_city(tab) == @kept.get(name)
      @keep(before)
    }
    :remove => if @kept.size > 1 {
      name = @kept.keys()[dice.below(@kept.size)]
      choose(tab, "Remove {name}")
      if dice.below(2) == 0 {
        tab.click("Put back")
      } else {
        wait(11s)  // The offer lapses.
        @kept.retain((other, _) => other != name)
      }

      expect shown_city(tab) == before
    }
    :undo => tab.press("ctrl+z")
    :reload => {
      tab.reload()
      tab.click(role(:tab, "Template"))
    }
  }
}

test "whatever two tabs do, Start from lists just the cities that it should, each one whole" {
  set_time_limit(180s)
  var dice = random.new(each(0..4))
  var account = Account { made: City.all.map(city => city.design().buildings) }
  tabs = [open_tab("/"), open_tab("/")]
  for tab in tabs { tab.click(role(:tab, "Template")) }  // That's the quickest view to draw.
  choose(tabs[0], "Blank sheet")
  for _ in 0..30 {
    account.take_step(tabs[dice.below(2)], edit dice)
    expect tabs.all(tab => earlier_cities(tab) == account.kept.keys())
  }

  for tab in tabs { tab.close() }
  later = open_tab("/")
  expect not account.kept.is_empty()
  for name, city in account.kept {
    choose(later, name)
    expect shown_city(later) == city
  }
}
