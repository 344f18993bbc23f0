import test_tabs { BrowserTab, css, wait }

// Throws by the sliders, and waits for the puck to stop.
pub fn throw(tab: BrowserTab, bearing: Int, power: Int) {
  tab.set_frame_rate(10)

  // Sound would move the test to Chromium, which is much slower.
  if tab.is_visible("Turn sound off") { tab.click("Turn sound off") }
  tab.type("Direction", "{bearing}")
  tab.type("Power", "{power}")
  tab.click("Throw")
  wait(4s)
}

pub fn aim(tab: BrowserTab) -> Text { "{tab.value("Direction")} {tab.value("Power")}" }

pub fn puck(tab: BrowserTab) -> Text? { tab.attribute(css(".puck"), "transform") }

// The throws, and then the spare thread.
pub fn tally(tab: BrowserTab) -> List<Text> { tab.texts(css(".tally dd")) }

pub fn yours(tab: BrowserTab) -> List<Text> { tab.texts(css("[aria-label=Yours] li")) }

pub fn caption(tab: BrowserTab) -> Text { tab.texts(css(".caption")).join("") }
