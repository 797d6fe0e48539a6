# Reviews

## 2027-01-09, a second look, of 05c59b1

The code is as it was at 91ed78c. This review looked where the one below didn't, and found two more small bugs. It didn't try that one's two again. No count was wrong, and no kept card or name was lost or changed.

### Bugs

Both were seen in headless Chromium on Linux.

1. **After a pause, a stream can rule a straight line across the card, where the bottle never was.**
   - *Input:* stop the card, choose Stream, and press and hold on the card's left side. Press P. Still holding, move down, across and up to the right side, keeping clear of the middle. Press P again.
   - *Right answer:* two puddles, with bare paper between them. The bottle poured at just those two places. README.md says that paint lands "where it was aimed", and that "a pause doesn't change the painting".
   - *What it did:* a solid line of paint joined the two puddles, right through the middle. It can't be undone.
   - *The pointer needn't move.* At 18 rpm, hold a stream 0.7 radii out, and press P, then S, and a second later P. The ring that it was drawing got a straight chord across the card.
   - *To see it in a test,* step a `World`. A page test drew no line between two `point_at`s, even with no pause.
2. **In a high-contrast theme, the colors can't be told apart, and the shift pad can't be seen.**
   - *Input:* turn on forced colors, as Windows's contrast themes do, and pour some of each color. Chromium's emulation of `forced-colors: active` was used, with a dark scheme.
   - *Right answer:* you can tell which pot is which, which color each row of the table counts, and where to drag. Choosing a color, counting each one and shifting the card are all in SPEC.md.
   - *What it did:* the five pots that weren't chosen were identical empty rings. The table's Color column was blank, so its six rows had nothing to tell them apart. There was only empty space above "Drag to shift". The painting itself was still in color.

### For the owner to decide

- **Some controls can't be worked while dripping.** SPEC.md has the user drip "while changing the speed, reversing it or shifting the card off center".
  - With a mouse and a keyboard, X, Z and R work, but nothing shifts the card during a squeeze. Holding Space and pressing on the pad stops the paint, and so does holding the mouse and pressing Tab.
  - With one finger on the card, a second can move the slider and the pad, but its tap on Reverse or on a color does nothing. That was with emulated touch.
- **Trying a kept card again can push an unkept painting off the counter.** Paint a card, and then put a kept card of yours on the turntable nine times, without touching it. The counter then held eight copies of the kept card, and the painting was gone, with no warning. That follows README.md's rules, but should a copy that's already in the album cost you one that isn't?
- **Save picture sticks if the GPU is lost while it's working.** No file came, nothing was said, and the button stayed busy and ignored presses after the GPU was back. Going Back and opening the card again cured it.

### What was tried

The built site was driven in Chromium on the real clock, with real storage and downloads. The GPU's draw calls were mostly skipped between pictures, to get 60 frames a second. Bug 1 was also seen with none skipped.

- **Two things at once:** the pause, the steady view, the right button, Tab, the controls and a second finger during a squeeze; opening the album during a drag on the pad; Enter held on Keep; and a double click on a card whose large page has Put on the turntable in the same spot.
- **Crashing the browser's GPU process:** while painting, while paused, in the album, and while opening or saving a card. The painting went on afterward. After a second crash in a row, the page found no GPU and said so.
- **Storage:** a real quota that ran out, blocked site data, a private window, a frozen tab, going away and Back, and a time zone 14 hours ahead. A card that was kept by the version from before names (ad28d43) opened with the same counts, and could be named. When that version removed it and kept another, the name didn't pass to the new one.
- **The paint:** long streams on the spindle at 12 and 90 rpm, on the rim at 1 rpm, and on a shifted card through a reversal; and four colors heaped on a stopped card and then spun at 90.
- **Leaving it running:** the attendant painted for 15 minutes. Memory leveled off, and all 2,424 rows that were read from the table added up.
- **Windows** from 320 by 256 to 1920 by 950. With a desktop's scroll bar, the panel has to be scrolled sideways at 320 by 568, 568 by 320 and 320 by 256.

## 2027-01-09, of 91ed78c

Two small bugs were found. No kept card or stored name was lost, changed or mixed up with another.

### Bugs

Both were seen in headless Chromium on Linux. There was no browser with a window to try.

1. **Some accepted names make Save picture save nothing, and the page says nothing.**
   - *Input:* name a kept card with 31 of 🇳🇿, or 32 of 👍🏽, and press Save picture.
   - *Right answer:* a PNG is saved. The name is within the 40 characters, and README.md counts an emoji as one and says that a named card is saved under its name.
   - *What it did:* no file appeared. Thirty flags, which are 240 bytes, were saved, and 248 bytes weren't. A browser with a window may ask for another name instead. A page test's `downloads()` lists the file, so only a real download shows this.
2. **Escape can leave the card when it should only drop what's typed.**
   - *Input:* see a kept card large, type "Oops" as its name, press Tab twice, and press Escape. The same steps work in a page test.
   - *Right answer:* the card is still shown large. README.md says that Escape "stays on the card, wherever the focus is".
   - *What it did:* it went back to the list. After any other number of Tabs from one to nine, it stayed. In a browser with a window, the second Tab may go to the toolbar instead.

### For the owner to decide

- **A deep puddle shows a square waffle pattern.** Stop the card, and stream thick red on one spot. After 10 seconds its gloss is crosshatched, and after 40 the middle is a grid of ridges. Fifteen seconds after the stream ended it was smooth, but a card that's kept meanwhile has the pattern for good. README.md allows that a deep heap overshoots. Is that all right in something that's there to be studied?
- **The browser changes some file names further than README.md says.** ".hidden" was saved as hidden.png, "~wet~" as `_wet~.png`, and "👩‍🎨 me" as `👩_🎨 me.png`.
- **While a name is being stored, more typing isn't shown, and a second Enter throws it away.** With the storage held up for 1.5 seconds, "Try", Enter, " 2", Enter left "Try" as the name and in the field. Otherwise this took keys less than 50 ms apart, and a full album with a slowed processor didn't bring it on.
- **Another tab can miss a name.** A reload straight after Enter stored the name, but a second tab's open album went on showing the old one.

### What was tried

The served page was driven in Chromium on the real clock, with real storage and downloads, and also through page tests.

- **Names:** odd marks, Persian, Hindi and Kannada, joined emoji, tabs and invisible characters; Escape from each control, from the question about removing and during an input method's composition; a failed store; and leaving at once after Enter.
- **Two tabs:** naming one card at the same moment, and removing one that the other is asking about.
- **The album:** closing and restarting the whole browser, clearing the site's data under an open page, fifteen quick Ks, double clicks, and twelve heavy cards. Thirty put-backs and 120 new cards left the page's memory under 460 MB.
- **Layout:** a phone both ways up, and counts of over a thousand million.
- **The paint:** a thick stream on one spot for five minutes, which didn't reach the depth that stops the world, and could be kept and read back. In 400 random changes of speed, shift, pace, view, paint and attendant, each card that was kept and put back had the same counts and picture.
