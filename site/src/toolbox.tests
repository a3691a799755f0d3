// Using each tool on the page.
import shading { vec2 }
import test_tabs { BrowserTab, TestColor, css, open_tab, wait }
import ./helpers/dishes { cell_of }
import ./helpers/figures { circle, down_the_middle }
import ./helpers/page {
  drag, hold_along, marked_dish, on_page, open_studio, open_without_gpu, point,
}
import ./helpers/pictures {
  color, is_blue, is_brass, is_gel, is_gold, is_green, is_mat, is_red, is_white, redraw,
}

with test_tabs

test "each salt's drop lands under the pointer, in its own color" {
  set_time_limit(5m)
  tab = open_studio("Blank gel")
  for k, salt in ["Rubine", "Aurel", "Cerule", "Viridine", "Limpid"] {
    drag(tab, salt, [(F64(k) * 70.0 - 150.0, 60.0)])
  }

  redraw(tab)
  expect is_red(color(tab, -149.0, 62.0)) and is_gold(color(tab, -79.0, 62.0))
  expect is_blue(color(tab, -9.0, 62.0)) and is_green(color(tab, 61.0, 62.0))
  expect is_white(color(tab, 131.0, 62.0))
  expect is_gel(color(tab, -130.0, 60.0)) and is_gel(color(tab, -150.0, -60.0))
}

test "a stronger drop makes a wider bead" {
  set_time_limit(5m)
  tab = open_studio("Blank gel")
  tab.type("Strength", "1")
  drag(tab, "Rubine", [(-50.0, 0.0)])
  tab.type("Strength", "5")
  drag(tab, "Rubine", [(50.0, 0.0)])
  point(tab, 0.0, 100.0)
  redraw(tab)
  expect is_red(color(tab, -50.0, 2.0)) and not is_red(color(tab, -50.0, 10.0))
  expect is_red(color(tab, 50.0, 10.0))
}

test "each drop adds to a cell's puddle by its salt and its strength, until that's full" {
  set_time_limit(10m)
  (salt, strength, millions) = each(
    (Salt.rubine, 5, [64, 100, 100]),
    (Salt.limpid, 5, [16, 32, 48]),
    (Salt.limpid, 1, [1, 2, 3]),
  )
  tab = open_without_gpu("Blank gel")
  tab.type("Strength", "{strength}")
  for expected in millions {
    drag(tab, salt.title, [(0.0, 0.0)])
    expect cell_of(marked_dish(tab), vec2(0, 0)).puddle[Int(salt)] == expected * 1_000_000
  }
}

test "a wire is laid, tweezers open it, and the knife cuts down to the mat" {
  set_time_limit(5m)
  tab = open_studio("Blank gel")
  drag(tab, "Wire", [(-100.0, -50.0), (100.0, -50.0)])
  drag(tab, "Tweezers", [(40.0, -50.0)])
  drag(tab, "Knife", [(-100.0, 50.0), (100.0, 50.0)])
  redraw(tab)
  expect is_brass(color(tab, 0.0, -50.0)) and is_gel(color(tab, 40.0, -50.0))
  expect is_mat(color(tab, 0.0, 50.0)) and is_gel(color(tab, 120.0, 50.0))
}

// Places right across a wire and a little beyond, in rows a unit apart.
fn colors_across(tab: BrowserTab, x: F64, y: F64) -> List<List<TestColor>> {
  List.filled_by(3, down => {
    List.filled_by(6, right => color(tab, x + F64(right) - 3.0, y + F64(down) - 1.0))
  })
}

test "each touch near a wire shows as a gap or not at all, on the bench and lit" {
  set_time_limit(10m)
  tab = open_studio("Blank gel")
  touches = [0.0, 4.0, 6.5, 7.0, 7.5, 8.0, 8.5, 9.0, 12.0]
  drag(tab, "Wire", on_page(down_the_middle))
  redraw(tab)
  before = List.filled_by(touches.size, k => colors_across(tab, 0.0, F64(k) * 35.0 - 140.0))
  for k, distance in touches { drag(tab, "Tweezers", [(-distance, F64(k) * 35.0 - 140.0)]) }

  point(tab, 150.0, 0.0)
  redraw(tab)
  are_gaps = List.filled_by(touches.size, k => {
    seen = colors_across(tab, 0.0, F64(k) * 35.0 - 140.0)
    is_gap = seen.all(row => row.all(is_gel))
    expect is_gap or (seen == before[k] and touches[k] > 7.0)
    is_gap
  })

  expect are_gaps.last() == false
  tab.click("Polish and light it")
  wait(2s)
  redraw(tab)
  for k, is_gap in are_gaps {
    for row in colors_across(tab, 0.0, F64(k) * 35.0 - 140.0) { expect row.all(is_white) == is_gap }
  }
}

test "a drop beside a wire or a cut shows no bead beyond it" {
  set_time_limit(5m)
  tab = open_studio("Blank gel")
  drag(tab, each("Wire", "Knife"), on_page(down_the_middle))
  point(tab, 0.0, 100.0)
  redraw(tab)
  beyond = List.filled_by(8, k => color(tab, 2.0 + F64(k), 0.0))
  drag(tab, "Rubine", [(-5.0, 0.0)])
  point(tab, 0.0, 100.0)
  redraw(tab)
  expect is_red(color(tab, -8.0, 2.0))
  expect List.filled_by(8, k => color(tab, 2.0 + F64(k), 0.0)) == beyond
}

test "an outline shows while it's drawn, and the gel is cut to it when it's let go" {
  set_time_limit(5m)
  tab = open_studio("Blank gel")
  tab.click("Outline")
  hold_along(tab, [(-200.0, -120.0), (0.0, -120.0), (0.0, 80.0), (-200.0, 80.0)])
  redraw(tab)
  expect is_white(color(tab, -100.0, -120.0)) and is_gel(color(tab, 60.0, 0.0))

  tab.pointer_up()
  redraw(tab)
  expect is_gel(color(tab, -100.0, -20.0)) and is_mat(color(tab, 60.0, 0.0))
}

test "the mat still shows through a cut after a smaller outline, and then a wider one" {
  set_time_limit(5m)
  tab = open_studio("Blank gel")
  drag(tab, "Knife", on_page(down_the_middle))
  drag(tab, "Outline", on_page(circle(120)))
  redraw(tab)
  expect is_mat(color(tab, 0.0, 0.0)) and is_mat(color(tab, -140.0, 0.0))

  drag(tab, "Outline", on_page(circle(170)))
  redraw(tab)
  expect is_gel(color(tab, -150.0, 0.0))
  expect is_mat(color(tab, 0.0, 0.0)) and is_mat(color(tab, 0.0, 150.0))
}

test "a second finger doesn't take the wire from the first" {
  set_time_limit(5m)
  tab = open_studio("Blank gel")
  tab.click("Wire")
  tab.finger_down(css("canvas"), 168.0, 108.0)
  tab.finger_down(css("canvas"), 368.0, 308.0, finger: 2)
  tab.finger_move(css("canvas"), 368.0, 298.0, finger: 2)
  tab.finger_up(finger: 2)
  tab.finger_move(css("canvas"), 368.0, 108.0)
  tab.finger_up()
  redraw(tab)
  expect is_brass(color(tab, 0.0, -100.0)) and is_gel(color(tab, 100.0, 0.0))
}

test "the panel explains the tool and the salt, and choosing a salt picks up the dropper" {
  tab = open_tab("/")
  tab.click("Wire")
  expect tab.texts(css(".hint")) == ["Drag to lay a wire. Its ends join what's near."]
  tab.click("Aurel")
  expect tab.texts(css(".hint")) == ["Touch the gel to place a drop."]
  expect tab.texts(css(".recipe")) == ["2 aurel + 3 limpid → honeyglass"]
}
