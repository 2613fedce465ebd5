import test_tabs { css, open_tab, wait }

with test_tabs

test "the buttons fold the napkin, unfold it a step, and open it" {
  tab = open_tab("/")
  expect tab.is_disabled("Unfold once") and tab.is_disabled("Open it")
  for (button, pieces) in [
    ("Fold left over right", 2),
    ("Fold top over bottom", 4),
    ("Fold the top right corner down", 8),
    ("Unfold once", 4),
    ("Open it", 1),
  ] {
    tab.click(button)
    wait(2s)
    expect tab.count(css("#folded .piece")) == pieces
  }
}

test "a strip one cell wide can't be halved again" {
  tab = open_tab("/")
  for _ in 0..4 { tab.click("Fold left over right") }
  expect tab.is_disabled("Fold left over right") and tab.is_enabled("Fold top over bottom")
}

test "with reduced motion, the napkin opens at once" {
  tab = open_tab("/")
  is_reduced = each(true, false)
  tab.set_reduced_motion(is_reduced)
  tab.click("Fold left over right")
  wait(2s)
  tab.click("Open it")
  expect tab.count(css("#folded .piece")) == if is_reduced { 1 } else { 2 }
}
