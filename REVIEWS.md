# Reviews

## 2027-01-09, of 91ed78c

Two small bugs were found. No kept card or stored name was lost, changed or mixed up with another.

### Bugs

Both were seen in headless Chromium on Linux. There was no browser with a window to try.

1. **Some accepted names make Save picture save nothing, and the page says nothing.**
   - *Input:* name a kept card with 31 of 🇳🇿, or 32 of 👍🏽, and press Save picture.
   - *Right answer:* a PNG is saved. The name is within the 40 characters, and README.md counts an emoji as one and says that a named card is saved under its name.
   - *What it did:* no file appeared. Thirty flags, which are 240 bytes, were saved, and 248 bytes weren't. A browser with a window may ask for another name instead. A page test's `downloads()` lists the file, so only a real download shows this.
2. **Escape can leave the card when it should only drop what's typed.**
   - *Input:* see a kept card large, type "Oops" as its name, press Tab twice, and press Escape. The same steps work in a page test.
   - *Right answer:* the card is still shown large. README.md says that Escape "stays on the card, wherever the focus is".
   - *What it did:* it went back to the list. After any other number of Tabs from one to nine, it stayed. In a browser with a window, the second Tab may go to the toolbar instead.

### For the owner to decide

- **A deep puddle shows a square waffle pattern.** Stop the card, and stream thick red on one spot. After 10 seconds its gloss is crosshatched, and after 40 the middle is a grid of ridges. Fifteen seconds after the stream ended it was smooth, but a card that's kept meanwhile has the pattern for good. README.md allows that a deep heap overshoots. Is that all right in something that's there to be studied?
- **The browser changes some file names further than README.md says.** ".hidden" was saved as hidden.png, "~wet~" as `_wet~.png`, and "👩‍🎨 me" as `👩_🎨 me.png`.
- **While a name is being stored, more typing isn't shown, and a second Enter throws it away.** With the storage held up for 1.5 seconds, "Try", Enter, " 2", Enter left "Try" as the name and in the field. Otherwise this took keys less than 50 ms apart, and a full album with a slowed processor didn't bring it on.
- **Another tab can miss a name.** A reload straight after Enter stored the name, but a second tab's open album went on showing the old one.

### What was tried

The served page was driven in Chromium on the real clock, with real storage and downloads, and also through page tests.

- **Names:** odd marks, Persian, Hindi and Kannada, joined emoji, tabs and invisible characters; Escape from each control, from the question about removing and during an input method's composition; a failed store; and leaving at once after Enter.
- **Two tabs:** naming one card at the same moment, and removing one that the other is asking about.
- **The album:** closing and restarting the whole browser, clearing the site's data under an open page, fifteen quick Ks, double clicks, and twelve heavy cards. Thirty put-backs and 120 new cards left the page's memory under 460 MB.
- **Layout:** a phone both ways up, and counts of over a thousand million.
- **The paint:** a thick stream on one spot for five minutes, which didn't reach the depth that stops the world, and could be kept and read back. In 400 random changes of speed, shift, pace, view, paint and attendant, each card that was kept and put back had the same counts and picture.
