import test_tabs { becomes_true, css, open_blank_tab }

test "steps and lines on the GPU leave every cell with the same grains as on the CPU"
    with test_tabs {
  set_time_limit(10m)
  tab = open_blank_tab()
  tab.add_gpu()
  tab.visit("/?assay")
  expect becomes_true(5s, () => tab.count(css("h2")) > 0)
  expect tab.texts(css(".wrong")) == ["0", "0", "0", "0", "0", "0"]
  expect tab.texts(css(".changed")).all(count => (count.to_int() else 0) > 50)

  // The page's CPU runs JavaScript, so this ties it to the native code that the other tests run.
  native = grains_of_solid(stepped_on_cpu(odd_cells(), odd_row, odd_steps))
  expect tab.texts(css(".grains"))[0] == native.map(count => "{count}").join(", ")
}

test "the assay notices one grain out of place" {
  before = odd_cells()
  var found = copy before
  found[7].dissolved[Int(Salt.limpid)] += 1
  finding = Finding("", before, expected: before, found: found)
  expect finding.wrong == 1 and finding.changed == 0
}

test "among the odd cells, bands spread into some weak gel, and not into the rest" {
  weak = stepped_on_cpu(odd_cells(), odd_row, 1)[..900].filter(cell => cell.is_open)
  expect weak.count(cell => cell.is_fresh) > 100 and weak.count(cell => cell.seeds == 0) > 100
}
