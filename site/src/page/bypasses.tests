// The limits on drawing a bypass, as a student meets them on the page.
import test_tabs { css, wait }
import ../fixtures { no_room, too_long, upper }
import ./helpers { confirm_start_over, does_start_over_ask, open_at_zero, use_tool }

with test_tabs

test "a drag of seven lengths to and fro is too long for a bypass, and one of five isn't" {
  set_time_limit(10m)
  (lengths, tab) = (each(5, 7), open_at_zero())
  use_tool(tab, "Bypass", List.filled_by(lengths + 1, k => upper[k % 2]))
  expect tab.is_visible(too_long) == (lengths == 7)
  expect tab.count(css(".toast")) == if lengths == 7 { 1 } else { 0 }
  expect does_start_over_ask(tab) == (lengths == 5)
}

test "a body has room for 24 bypasses, and so has the next" {
  set_time_limit(10m)
  tab = open_at_zero()
  for _ in 0..2 {
    for _ in 0..24 {
      use_tool(tab, "Bypass", upper)
      expect tab.count(css(".toast")) == 0
    }

    use_tool(tab, "Bypass", upper)
    expect tab.is_visible(no_room)
    confirm_start_over(tab)

    // The refusal fades, so that the next can't be mistaken for it.
    tab.hover(css(".hint"))
    wait(6s)
  }
}
