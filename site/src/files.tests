import test_tabs { BrowserTab, css, open_tab, wait }
import ./helpers/figures { circle }
import ./helpers/page {
  chosen_pace, chosen_pattern, count_moves, drag, expect_paused_at, go_to_hour, last_minute, minute,
  on_page, open_dish, open_studio, question, redo, saved_dish, settle, switch, undo,
}
import ./helpers/pictures { saved_picture }

with test_tabs

// The pictures at the hour that it's at, at hour 4, and after each Undo.
fn pictures_to_the_start(tab: BrowserTab) -> List<List<u8>> {
  var pictures: List<List<u8>> = [saved_picture(tab)]
  go_to_hour(tab, 4)
  pictures.push(saved_picture(tab))
  while tab.is_enabled("Undo") {
    undo(tab)
    pictures.push(saved_picture(tab))
  }

  pictures
}

test "a saved dish opens in another tab, the same to the pixel at each hour and after each Undo" {
  set_time_limit(40m)
  tab = open_studio("Moth")
  drag(tab, "Aurel", [(-100.3, -50.7)])
  drag(tab, "Wire", [(-130.0, -60.0), (-70.0, -60.0)])
  go_to_hour(tab, 1)
  drag(tab, "Tweezers", [(-100.0, -60.0)])
  drag(tab, "Outline", on_page(circle(170)))
  go_to_hour(tab, 4)
  tab.click("Dip the edge")
  go_to_hour(tab, 0)
  drag(tab, "Knife", [(60.0, -40.0), (90.0, -70.0)])
  go_to_hour(tab, 2)
  file = saved_dish(tab)
  expect file.size < 3000
  pictures = pictures_to_the_start(tab)
  expect pictures.size == 8
  tab.close()

  other = open_studio("Geode")
  for button in ["Sluices", "Agate", "Slow", "Polish and light it"] { other.click(button) }
  open_dish(other, file)
  settle(other)
  expect_paused_at(other, 2)
  expect chosen_pattern(other) == ["Moth"] and not other.is_checked(switch)
  expect other.is_visible("Polish and light it")
  expect pictures_to_the_start(other) == pictures
}

test "a file keeps the minute that's hurried to and the timeline's end, but no undone move" {
  tab = open_tab("/")
  for button in ["Dip the edge", "Stop the design", "Dip the edge", "Undo"] { tab.click(button) }
  tab.press_in("Timeline", "end")
  file = saved_dish(tab)
  expect file.contains(`"minute":9000,"oldest":0`)

  // It replaces a dish that had something to redo.
  older = file.replace(`"minute":9000,"oldest":0`, `"minute":9500,"oldest":9999`)
  open_dish(tab, older)
  expect minute(tab) == 9500 and last_minute(tab) == 9999 and count_moves(tab) == 2
  expect tab.is_disabled("Redo") and tab.is_disabled("Stop the design")
  expect saved_dish(tab) == older
}

test "the browser asks before a reload loses the person's work" {
  tab = open_tab("/")
  tab.click("Moth")
  tab.reload()
  expect tab.browser_messages().is_empty()

  tab.click("Dip the edge")
  tab.reload()
  expect tab.browser_messages() == ["Leave site?"]
}

type Change = drop | save | undo | redo

test "a reload asks only if the moves differ from those last saved" {
  changes: List<Change> = [:drop, :save, :drop, :undo, :undo, :redo]
  (count, asks) = each((1, true), (2, false), (3, true), (4, false), (5, true), (6, false))
  tab = open_tab("/")
  for button in ["Pause", "Blank gel"] { tab.click(button) }
  for k, change in changes[..count] {
    match change {
      :drop => drag(tab, "Rubine", [(F64(k) * 30.0, 0.0)])
      :save => _ = saved_dish(tab)
      :undo => tab.click("Undo")
      :redo => tab.click("Redo")
    }
  }

  tab.reload()
  expect tab.browser_messages().has("Leave site?") == asks
}

test "a pattern and Open ask only if the moves differ from those last saved or opened" {
  tab = open_tab("/")
  for button in ["Pause", "Blank gel"] { tab.click(button) }
  drag(tab, "Rubine", [(0.0, 0.0)])
  file = saved_dish(tab)
  drag(tab, "Rubine", [(60.0, 0.0)])
  tab.click("Moth")
  tab.click("Keep it")
  open_dish(tab, file)
  tab.click("Keep it")
  expect count_moves(tab) == 2

  for button in ["Undo", "Undo", "Moth", "Keep it", "Redo", "Moth"] { tab.click(button) }
  expect chosen_pattern(tab) == ["Moth"] and not tab.is_visible(question)

  tab.click("Dip the edge")
  open_dish(tab, file)
  tab.click("Throw it away")
  expect chosen_pattern(tab) == ["Blank gel"] and count_moves(tab) == 1

  // As many moves as were opened, but not the same ones.
  for button in ["Undo", "Dip the edge", "Geode", "Keep it", "Undo"] { tab.click(button) }
  drag(tab, "Rubine", [(0.0, 0.0)])
  tab.click("Geode")
  expect chosen_pattern(tab) == ["Geode"]
}

test "if the book wants to go on while Open is asking, one answer settles both" {
  tab = open_tab("/")
  tab.click("Geode")
  file = saved_dish(tab)
  for button in ["Moth", "Dip the edge", "Polish and light it", switch] { tab.click(button) }
  open_dish(tab, file)
  wait(1m)
  (answer, expected) = each(("Keep it", "Moth"), ("Throw it away", "Geode"))
  tab.click(answer)
  wait(1m)
  expect chosen_pattern(tab) == [expected] and not tab.is_visible(question)
}

test "a file that isn't a dish is refused with a message and no question, and changes nothing" {
  set_time_limit(10m)
  tab = open_studio("Blank gel")
  png = saved_picture(tab)
  drag(tab, "Rubine", [(0.0, 0.0)])
  drag(tab, "Rubine", [(60.0, 0.0)])
  file = saved_dish(tab)
  for button in ["Undo", "Slow"] { tab.click(button) }
  bad_files: List<List<u8>> = [
    [],
    png,
    file.bytes[..file.size / 2],
    file.replace("rubine", "pepper").bytes,
    file.replace(`"minute":0`, `"minute":-1`).bytes,
    file.replace(`"strength":3`, `"strength":6`).bytes,
  ]
  for k, bad in bad_files {
    before = minute(tab)
    open_dish(tab, bad)
    wait(100ms)
    expect tab.is_visible("That isn't a whole dish that these tools could make.")
    expect not tab.is_visible(question) and count_moves(tab) == 1
    expect chosen_pace(tab) == ["Slow"] and minute(tab) > before
    tab.click(css(".toast button"))
  }

  tab.click("Redo")
  expect count_moves(tab) == 2
}

test "a file with the largest numbers opens, and its timeline answers" {
  set_time_limit(5m)
  most = Size.largest()
  tab = open_studio("Moth")
  file = saved_dish(tab).replace(
    `"seed":1,"minute":0,"oldest":0`,
    "\"seed\":{most},\"minute\":{most},\"oldest\":{most}",
  )
  open_dish(tab, file)
  wait(200ms)
  expect saved_dish(tab).contains("\"minute\":{most}")
  tab.press_in("Timeline", "home")
  tab.hover("Timeline")
  tab.point_at("Timeline", tab.bounding_box("Timeline").width - 1.0, 13.0)
  tab.pointer_down()
  tab.pointer_up()
  expect minute(tab) > most / 2
  for key in ["left", "right", "right", "home"] { tab.press_in("Timeline", key) }
  settle(tab)
  expect_paused_at(tab, 0)
}

fn file_with_cut_to(x: Int) -> Text {
  """
    \{"format":"rings_in_the_gel_1","pattern":"blank","seed":1,"minute":0,"oldest":0,"moves":[
      \{"move":"drag","tool":"knife","lifted":0,"touches":[
        \{"minute":0,"x":0,"y":0},\{"minute":0,"x":{x},"y":0}]}]}
    """
}

test "a file's drag may go 10,000 units either way, and no farther" {
  (x, opens) = each((10_000, true), (-10_000, true), (10_001, false), (-10_001, false))
  tab = open_tab("/")
  for button in ["Pause", "Blank gel"] { tab.click(button) }
  open_dish(tab, file_with_cut_to(x))
  expect count_moves(tab) == if opens { 1 } else { 0 }
  expect tab.is_visible("That isn't a whole dish that these tools could make.") == not opens
}

const file_in_readme = """
  \{"format":"rings_in_the_gel_1","pattern":"moth","seed":1,"minute":120,"oldest":240,"moves":[
    \{"move":"drag","tool":"dropper","lifted":61,"touches":[
      \{"minute":60,"x":-60,"y":0,"drop":\{"salt":"rubine","strength":3}}]},
    \{"move":"drag","tool":"wire","lifted":8,"joins":"both","touches":[
      \{"minute":7,"x":0,"y":-200},\{"minute":8,"x":0,"y":200}]},
    \{"move":"dip","minute":200,"portion":\{"salt":"aurel","strength":1}},
    \{"move":"stop","minute":100}]}
  """

test "the file that README.md shows opens as a Moth with four moves, paused at hour 2" {
  set_time_limit(10m)
  tab = open_studio("Blank gel")
  open_dish(tab, file_in_readme)
  settle(tab)
  expect chosen_pattern(tab) == ["Moth"] and count_moves(tab) == 4
  expect_paused_at(tab, 2)
}
