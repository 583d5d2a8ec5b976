// The experiment that README.md begins with, step by step, with the figures that it gives.
import test_tabs { css, wait }
import ../fixtures { artery }
import ./helpers { download, open_body, play_for, use_tool }

with test_tabs

test "the tourniquet goes as README.md says" {
  set_time_limit(10m)
  tab = open_body(device: :laptop)
  wait(1s)
  for control in ["Pause", "Cramps", "Start over"] { tab.click(control) }
  wait(100ms)
  use_tool(tab, "Measure", [artery])
  expect tab.texts(css(".probe h3")) == ["Probe 1 artery"]

  play_for(tab, 10s)
  use_tool(tab, "Pinch", [artery])
  play_for(tab, 30s)
  [flow, _, _, _, width] = tab.texts(css(".probe dd")) else panic("there are five figures")
  expect (flow, width) == ("0.000 pL/s", "107%")
  expect tab.texts(css(".tissue h2 b"))[0].cut('%').0.to_int() is some(80..=90)

  use_tool(tab, "Pinch", [artery])
  play_for(tab, 30s)
  rows = download(tab)
  expect tab.downloads()[0].text().lines()[1..3] == [
    "1,1,artery,514.025,1179,1185,175,4605,44,100,514.025,1179,",
    "2,1,artery,509.410,1133,1145,163,4471,41,100,509.410,1133,",
  ]

  expect rows.map(row => row.actions).filter(actions => actions != "") == ["pinch", "release"]
  pinched = rows.find_where(row => row.actions == "pinch") else panic("there's a pinch")
  released = rows.find_where(row => row.actions == "release") else panic("there's a release")
  expect rows[..pinched].all(row => 500 < row.flow < 520)
  expect 1100 < rows[released + 1].flow < 1200
  expect 540 < rows[rows.size - 1].flow < 570
}
