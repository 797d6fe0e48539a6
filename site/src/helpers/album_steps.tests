// How the page's tests keep cards and work the album. A card's `nth` is its place in the list.
import test_tabs { BrowserTab, TestColor, css, wait }
import ./booth { reload }

// The newest notice.
pub fn notice(tab: BrowserTab) -> Text {
  (tab.texts(css(".toast")).first() else "").replace(" ×", "")
}

// Presses K, and gives what the page then says.
pub fn keep(tab: BrowserTab) -> Text {
  tab.press("k")
  wait(100ms)
  notice(tab)
}

pub const kept_notice = "Kept in the album."
pub const no_paint_notice = "There's no paint on this card to keep."
pub const full_notice = "The album is full. Remove a card to keep another."

pub fn open_album(tab: BrowserTab) {
  tab.press("a")
  wait(70ms)
}

pub fn reload_album(tab: BrowserTab) {
  reload(tab)
  open_album(tab)
}

// Answers the question about removing a card.
pub fn answer(tab: BrowserTab, button: Str) {
  tab.click(css("dialog.confirm button", text: button))
}

// The speed of each kept card that's listed, or that it's unreadable.
pub fn listed(tab: BrowserTab) -> List<Text> { tab.texts(css("#kept strong, #kept .blank")) }

// The color of one of the album's pictures, in card radii from its middle.
pub fn color_in(tab: BrowserTab, canvas: Str, x: F64, y: F64) -> TestColor {
  half = tab.bounding_box(css(canvas)).width / 2.0
  tab.color_at(css(canvas), half + x * half, half + y * half)
}

// Names the card that's seen large.
pub fn save_name(tab: BrowserTab, name: Str) {
  tab.type("Name", name)
  tab.press("enter")
}

// Names one of the listed cards, and goes back to the list.
pub fn name_card(tab: BrowserTab, nth: Int, name: Str) {
  tab.click("See card {nth}")
  save_name(tab, name)
  tab.click("Back")
}

pub fn remove_card(tab: BrowserTab, nth: Int) {
  tab.click("See card {nth}")
  tab.click("Remove")
  answer(tab, "Remove it")
}

// Puts one of the listed cards on the turntable, and waits for the card that was there to be out of
// the way.
pub fn put_back(tab: BrowserTab, nth: Int) {
  tab.click("See card {nth}")
  tab.click("Put on the turntable")
  wait(1200ms)
}
