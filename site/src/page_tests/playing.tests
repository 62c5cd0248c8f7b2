// Helpers that open the game and play it. A day lasts a second, and places are in grains from the
// tower's middle, and below the lawn.
//
// Each test that opens the game begins with `set_time_limit`. Every frame runs in Chromium, so even
// a short game can use up Stet's usual 30 seconds on a busy machine. 480 leaves room for a slow
// one. Stet takes a limit only as a literal in the test's own block, so `open_game` can't set it.
import test_tabs { BrowserTab, becomes_true, css, open_blank_tab, wait }
import ./looking { grains_taken, pixel_for }

// In a window of this size, a grain is two pixels wide. Nothing is drawn until a test looks, since
// the GPU is slow.
pub fn open_game() -> BrowserTab {
  tab = open_blank_tab()
  tab.add_gpu()
  tab.resize(800, 424)
  tab.visit("/")
  tab.set_frame_rate(5)
  tab.set_gpu_drawing(false)
  tab
}

pub fn hover_at(tab: BrowserTab, x: F64, y: F64) {
  (across, down) = pixel_for(x, y)
  tab.point_at(css("#world"), across, down)
}

pub fn tap_at(tab: BrowserTab, x: F64, y: F64) {
  hover_at(tab, x, y)
  tab.pointer_down()
  tab.pointer_up()
}

pub fn order_four_bites(tab: BrowserTab) {
  for x in [-23.5, -20.5, -17.5, -14.5] { tap_at(tab, x, 24.5) }
}

pub fn repeat_key(tab: BrowserTab, key: Str, times: Int, gap: Duration) {
  for _ in 0..times {
    wait(gap)
    tab.key_repeat(key)
  }
}

// A keyboard repeats a held key about 30 times a second.
pub fn hold_key(tab: BrowserTab, key: Str, repeats: Int, gap: Duration = 33ms) {
  tab.key_down(key)
  repeat_key(tab, key, repeats, gap)
  tab.key_up(key)
}

pub fn wait_for_day(tab: BrowserTab, day: Int) {
  expect becomes_true(70s, () => tab.is_visible("Day {day}"))
}

pub fn wait_for_advice(tab: BrowserTab, words: Str, within: Duration) {
  expect becomes_true(within, () => tab.has_text(css(".advice"), words))
}

pub fn have_engineer_save_meadow(tab: BrowserTab) {
  tab.press("e")
  tab.press("h")
  expect becomes_true(30s, () => tab.is_visible("On to the harbor"))
}

// A bite that was already ordered is still made.
pub fn expect_hold_to_be_over(tab: BrowserTab) {
  wait(1s)
  taken = grains_taken(tab)
  wait(3s)
  expect grains_taken(tab) == taken
}
