// Drawing outlines on the page.
import shading { Vec2 }
import test_tabs { css }
import ./app { color, drag, is_gel, is_mat, open_studio, redraw }
import ./files { open_dish, saved_dish }
import ./hand { rectangle }
import ./timeline { settle }

with test_tabs

pub fn on_page(path: [Vec2]) -> List<(F64, F64)> { path.map(place => (F64(place.x), F64(place.y))) }

test "a rectangle that's under 25 wide leaves nothing to undo, and one of 26 cuts the gel" {
  set_time_limit(10m)
  tab = open_studio("Blank gel")
  sizes: List<(F32, F32)> = [(60, 14), (60, 24), (20, 20), (24, 24), (26, 26), (60, 26)]
  for (length, width) in sizes {
    for degrees in [F32(0), 30] {
      drag(tab, "Outline", on_page(rectangle(length, width, degrees: degrees)))
      expect tab.is_enabled("Undo") == (width == 26)
      if width == 26 { tab.click("Undo") }
    }
  }
}

// This was saved before such an outline was ignored.
const strip = """
  \{"format":"rings_in_the_gel_1","pattern":"blank","seed":1,"minute":0,"oldest":0,"moves":[
    \{"move":"drag","tool":"outline","lifted":0,"touches":[
      \{"minute":0,"x":0,"y":0},\{"minute":0,"x":30,"y":0},\{"minute":0,"x":60,"y":0},
      \{"minute":0,"x":60,"y":7},\{"minute":0,"x":60,"y":14},\{"minute":0,"x":30,"y":14},
      \{"minute":0,"x":0,"y":14},\{"minute":0,"x":0,"y":7}]}]}
  """

test "a file whose outline is 14 wide shows that strip, and opens when it's saved again" {
  set_time_limit(10m)
  tab = open_studio("Blank gel")
  var file: Text = strip
  for _ in 0..2 {
    open_dish(tab, file)
    settle(tab)
    redraw(tab)
    expect is_gel(color(tab, 30.0, 7.0)) and is_mat(color(tab, 35.0, 20.0))
    expect tab.count(css(".marks .move")) == 1
    file = saved_dish(tab)
    tab.click("Blank gel")
  }
}
