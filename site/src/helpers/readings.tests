// How the page's tests read the controls and the tables of counts.
import test_tabs { BrowserTab, css, wait }

// What the controls show. The defaults are what they show on a new page with no attendant.
pub data Controls {
  color: Text = "Red",
  thickness: Text = "Thin",
  spout: Text = "Drops",
  speed: Text = "48 rpm, clockwise",
  shift: Text = "Drag to shift",
  is_steady: Bool = false,
  fades_dry: Bool = false,
  pace: Text = "Full speed",
}

pub fn controls(tab: BrowserTab) -> Controls {
  [thickness, spout, speed, shift, pace] = tab.texts(
    css("#speed, #shift, .segmented [aria-pressed=true]")
  ) else panic("each row of buttons should have one that's pressed")
  Controls {
    color: tab.name_of(css(".pots [aria-pressed=true]")),
    thickness,
    spout,
    speed,
    shift,
    is_steady: tab.is_checked("Steady view"),
    fades_dry: tab.is_checked("Fade dry paint"),
    pace,
  }
}

pub const invitation = "The bottle is yours. Try a few drops near the middle."
pub const pause_notice = "It's paused. Press P, or choose Slow or Full speed, to go on."

// The line under the attendant's switch.
pub fn remark(tab: BrowserTab) -> Text { tab.texts(css("#remark")).join("") }

// Where a table of counts can be: in the panel, beside a kept card, or under one of two.
pub table Sheet | selector: Str {
  panel         | ".panel .counts"
  large         | ".overleaf .large .counts"
  left          | ".both > .counts:nth-of-type(1)"
  right         | ".both > .counts:nth-of-type(2)"
}

pub data Row { color: Text, wet: Int, dry: Int, guard: Int, poured: Int }

// There's a row for each color that has been poured.
pub fn counts(tab: BrowserTab, sheet: Sheet = :panel) -> List<Row> {
  tab.texts(css("{sheet.selector} tbody tr")).map(line => {
    words = line.replace(",", "").split(' ').list()
    [wet, dry, guard, poured] =
      words[1..].filter_map(word => word.to_int()) else panic("that row doesn't have four numbers")
    Row { color: words[0], wet, dry, guard, poured }
  })
}

// The panel's table is brought up to date five times a second.
pub fn wait_for_counts() { wait(250ms) }

pub fn is_pouring(tab: BrowserTab) -> Bool {
  wait_for_counts()
  before = counts(tab).sum(row => row.poured)
  wait_for_counts()
  counts(tab).sum(row => row.poured) != before
}
