// The book of designs, which goes on by itself until the person takes over.
import random
import test_tabs { open_tab, wait }
import ./helpers/page {
  age, chosen_pattern, drag, open_studio, point, question, switch, touch_the_gel,
}
import ./helpers/pictures { color, is_blue, is_gel, is_gold, redraw }

with test_tabs

test "a polished dish is shown for a while, and then the book goes on, and round" {
  tab = open_tab("/")
  for next in ["Moth", "Rose window", "Sluices", "Ammonite", "Geode", "Agate"] {
    tab.click("Polish and light it")
    wait(14s)
    expect tab.is_visible("Back to the bench")
    wait(2s)
    expect chosen_pattern(tab) == [next]
  }
}

// Blank gel has no design to follow, so it counts as finished from the start.
test "a finished dish is polished only if the book is to go on" {
  set_time_limit(5m)
  tab = open_studio("Blank gel")
  wait(300ms)
  expect tab.is_visible("Polish and light it")
  tab.click(switch)
  wait(300ms)
  expect tab.is_visible("Back to the bench")
}

test "a dish that the person has worked on is never taken away" {
  tab = open_tab("/")
  tab.click("Dip the edge")
  tab.click("Polish and light it")
  wait(1m)
  expect chosen_pattern(tab) == ["Agate"] and tab.is_visible("Back to the bench")
}

test "touching a polished dish keeps it, and leaves it polished" {
  tab = open_tab("/")
  tab.click("Polish and light it")
  touch_the_gel(tab)
  wait(1m)
  expect chosen_pattern(tab) == ["Agate"] and tab.is_visible("Back to the bench")
}

test "a touch stops the book, with any tool in hand, on the bench or on the lightbox" {
  tab = open_tab("/")
  tab.click(each("Dropper", "Wire", "Tweezers", "Knife", "Outline"))
  tab.click("Moth")
  if each(false, true) { tab.click("Polish and light it") }
  point(tab, 10.0, 10.0)
  expect tab.is_checked(switch)
  touch_the_gel(tab)
  expect not tab.is_checked(switch)
}

// The Ammonite's second drop is due at hour 2.
test "a design goes on placing its drops after the person has taken over" {
  set_time_limit(10m)
  tab = open_studio("Ammonite")
  drag(tab, "Aurel", [(-140.0, 60.0)])
  redraw(tab)
  expect not tab.is_checked(switch)
  expect is_gold(color(tab, -139.0, 62.0)) and is_gel(color(tab, 110.0, -60.0))

  tab.click("Fast")
  wait(600ms)
  tab.click("Pause")
  redraw(tab)
  expect age(tab) == "Day 1, hour 2"
  expect is_gold(color(tab, -139.0, 62.0)) and is_blue(color(tab, 110.0, -60.0))
}

test "a pattern leaves the switch off if the person turned it off, but not if a touch did" {
  tab = open_tab("/")
  for button in [switch, "Moth", "Geode"] {
    tab.click(button)
    expect not tab.is_checked(switch)
  }

  tab.click(switch)
  touch_the_gel(tab)
  expect not tab.is_checked(switch)
  tab.click("Moth")
  tab.click("Throw it away")
  expect tab.is_checked(switch)
}

type BookInput = flip | touch | pick_up | polish | choose_and_agree | choose_and_keep

test "after any use of the controls, only the person turns on a switch that they turned off" {
  set_time_limit(5m)
  tab = open_tab("/")
  var rng = random.new(each(0..3)), is_refused = false
  for _ in 0..100 {
    input = BookInput.all[rng.below(BookInput.all.size)]
    match input {
      :flip => {
        is_refused = tab.is_checked(switch)
        tab.click(switch)
        expect tab.is_checked(switch) == not is_refused
      }
      :touch => touch_the_gel(tab)
      :pick_up => tab.click("Wire")
      :polish => tab.press("l")
      :choose_and_agree | :choose_and_keep => {
        pattern = ["Moth", "Geode", "Blank gel"][rng.below(3)]
        tab.click(pattern)
        is_kept = tab.is_visible(question) and input == :choose_and_keep
        if tab.is_visible(question) {
          tab.click(if is_kept { "Keep it" } else { "Throw it away" })
        }

        expect tab.is_checked(switch) == not (is_refused or is_kept or pattern == "Blank gel")
      }
    }

    expect not (is_refused and tab.is_checked(switch))
  }
}

test "a pattern's button asks before it throws away the person's work" {
  tab = open_tab("/")
  tab.click("Moth")
  expect chosen_pattern(tab) == ["Moth"] and not tab.is_visible(question)

  tab.click("Dip the edge")
  tab.click("Geode")
  expect chosen_pattern(tab) == ["Moth"]
  tab.click("Keep it")
  expect chosen_pattern(tab) == ["Moth"] and not tab.is_checked(switch)

  tab.click("Geode")
  expect tab.is_visible(question)
  tab.click("Throw it away")
  expect chosen_pattern(tab) == ["Geode"]
  tab.click("Agate")
  expect chosen_pattern(tab) == ["Agate"]
}

test "the book asks before it goes on from the person's work, and stops if they keep it" {
  tab = open_tab("/")
  for button in ["Dip the edge", "Polish and light it", switch] { tab.click(button) }

  wait(1m)
  expect chosen_pattern(tab) == ["Agate"]
  tab.click("Keep it")
  wait(1m)
  expect chosen_pattern(tab) == ["Agate"] and not tab.is_visible(question)

  tab.click(switch)
  wait(16s)
  tab.click("Throw it away")
  expect chosen_pattern(tab) == ["Moth"] and tab.is_checked(switch)
}

test "if the book wants to go on while a pattern's button is asking, one answer settles both" {
  tab = open_tab("/")
  for button in ["Dip the edge", "Polish and light it", switch, "Geode"] { tab.click(button) }

  wait(1m)
  (answer, expected) = each(("Keep it", "Agate"), ("Throw it away", "Geode"))
  tab.click(answer)
  wait(1m)
  expect chosen_pattern(tab) == [expected] and not tab.is_visible(question)
}
