import test_tabs { open_tab, wait }
import ./helpers { SilentSpeaker, notes, open_saved, punch, saved }
import ./speaker { Speaker }

with test_tabs, Speaker = SilentSpeaker {}

test "a tab that couldn't save stops following the others, and its next step replaces their work" {
  set_time_limit(120s)
  trouble = "Your changes couldn't be saved on this device."
  first = open_saved("major_240_e8_p9.2.0")
  first.set_storage_full(true)
  punch(first, 11, 5)
  expect first.is_visible(trouble)
  first.set_storage_full(false)
  second = open_tab("/")
  second.set_frame_rate(4)
  punch(second, 14, 9)
  wait(1s)
  expect notes(second).has("14 9") and notes(first) == ["4 5", "6 2", "9 2", "11 5"]
  punch(first, 13, 1)
  wait(1s)
  expect not first.is_visible(trouble) and saved(first) == "major_240_e8_p9.2.0_p11.5.1_p13.1.2"
  for tab in [first, second] {
    expect notes(tab) == ["2 1", "4 5", "6 2", "9 2", "11 5", "13 1"]
  }
}
