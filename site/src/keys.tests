// Working the page by the keyboard.
import random
import test_tabs { css, open_tab, wait }
import ./timing
import ./helpers/page { chosen_pace, drag, hold_key, open_studio, point, switch }
import ./helpers/pictures { brightness, color, is_gel, is_mat, is_red, redraw, saved_picture }

with test_tabs

test "keys choose tools and salts, pause and polish, and a sheet lists them" {
  tab = open_tab("/")
  for key in ["3", "k", "p", "l"] { tab.press(key) }
  expect tab.texts(css("[aria-pressed=true]")) == ["Knife", "Cerule", "Agate", "Pause"]
  expect tab.is_visible("Back to the bench")
  tab.click("Keys")
  expect tab.is_visible("Pause, or go on")
}

test "P goes on at the last pace, whether P or the button paused it" {
  tab = open_tab("/")
  for _ in 0..2 { tab.press("p") }
  expect chosen_pace(tab) == ["Steady"]

  tab.click("Slow")
  for _ in 0..2 { tab.press("p") }
  expect chosen_pace(tab) == ["Slow"]

  tab.click("Fast")
  tab.click("Pause")
  tab.press("p")
  expect chosen_pace(tab) == ["Fast"]
}

type PaceInput = press_p | choose_a_pace | polish | start_a_dish

test "after any use of the controls, the dish is paused or at the pace that was last chosen" {
  set_time_limit(5m)
  tab = open_tab("/")
  var rng = random.new(each(0..3)), chosen: Text = "Steady", is_paused = false
  for _ in 0..100 {
    match PaceInput.all[rng.below(PaceInput.all.size)] {
      :press_p => {
        tab.press("p")
        is_paused = not is_paused
      }
      :choose_a_pace => {
        pace = timing.Pace.all[rng.below(timing.Pace.all.size)]
        tab.click(pace.title)
        is_paused = pace == :paused
        if not is_paused { chosen = pace.title }
      }
      :polish => tab.press("l")
      :start_a_dish => tab.click("Moth")
    }

    expect chosen_pace(tab) == [if is_paused { "Pause" } else { chosen }]
  }
}

test "holding E down dips the edge just once" {
  set_time_limit(5m)
  pictures = [0, 9].map(repeats => {
    tab = open_studio("Blank gel")
    hold_key(tab, "e", repeats)
    picture = saved_picture(tab)
    tab.close()
    picture
  })

  expect pictures[0] == pictures[1]
}

test "a shortcut's repeats do nothing" {
  key = each("d", "w", "t", "k", "o", "1", "2", "3", "4", "5", "e", "p", "l")
  tab = open_tab("/")
  tab.key_down(key)

  // A tool, a salt or a dip would stop the book again.
  if not tab.is_checked(switch) { tab.click("Finish each dish and go on") }
  before = (tab.texts(css("[aria-pressed=true]")), tab.screen())
  tab.key_repeat(key)
  expect (tab.texts(css("[aria-pressed=true]")), tab.screen()) == before
  expect tab.is_checked(switch)
}

test "a drop can be placed with the keyboard alone" {
  set_time_limit(5m)
  tab = open_studio("Blank gel")
  tab.focus(css("canvas"))
  hold_key(tab, "right", 9)
  tab.press("space")
  redraw(tab)
  expect is_red(color(tab, 60.0, 2.0)) and is_gel(color(tab, 0.0, 0.0))
}

// Each press of an arrow moves the tool 6 units, from the middle of the dish.
test "each tool leaves the same dish by the keyboard as by the mouse" {
  set_time_limit(20m)
  tool = each("Dropper", "Wire", "Tweezers", "Knife", "Outline")
  is_dragged = tool is "Wire" | "Knife" | "Outline"
  pictures = [false, true].map(is_by_keys => {
    tab = open_studio("Blank gel")
    drag(tab, "Wire", [(-30.0, 0.0), (30.0, 0.0)])
    tab.click(tool)
    if is_by_keys {
      tab.focus(css("canvas"))
      tab.press("space")
      for key in ["right", "down", "left"] { hold_key(tab, key, 9) }
      if is_dragged { tab.press("enter") }
    } else {
      var path: List<(F64, F64)> = [(0.0, 0.0)]
      for k in 1..=30 {
        path.push((F64(min(min(k, 10), 30 - k)) * 6.0, F64((k - 10).clamp(0, 10)) * 6.0))
      }

      drag(tab, tool, if is_dragged { path } else { path[..1] })
    }

    picture = saved_picture(tab)
    tab.close()
    picture
  })

  expect pictures[0] == pictures[1]
}

test "a stray mouse doesn't drag a knife that the keys have put down, and Escape lifts it" {
  set_time_limit(5m)
  tab = open_studio("Blank gel")
  tab.click("Knife")
  tab.focus(css("canvas"))
  tab.press("space")
  point(tab, 0.0, 100.0)
  hold_key(tab, "right", 9)
  tab.press("escape")
  hold_key(tab, "right", 9)
  redraw(tab)
  expect is_mat(color(tab, 30.0, 0.0))
  expect is_gel(color(tab, 0.0, 50.0)) and is_gel(color(tab, 90.0, 0.0))
}

test "the arrow keys move the lamp" {
  set_time_limit(5m)
  tab = open_studio("Moth")
  tab.click("Polish and light it")
  tab.focus(css("canvas"))
  hold_key(tab, "left", 31)
  hold_key(tab, "up", 17)
  wait(2s)
  redraw(tab)
  expect brightness(color(tab, -190.0, -110.0)) > brightness(color(tab, 190.0, -110.0)) + 100
}
