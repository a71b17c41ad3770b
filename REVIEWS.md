# Reviews

## 2027-01-09, after rescuing and following (6e586a2)

Three bugs were found. None of them loses a song, or gives a wrong strip or sound.

### Bugs, worst first

**1. At 90% zoom, the grid stops following the playhead by itself.**

- Input: set Chromium's zoom to 90%, in a window 1920 pixels wide. In Roadworks Ahead, press Duplicate three times, which makes 7 bars. Press Steamroll it, and touch nothing.
- Right: the grid goes back to bar 1 when the song comes round. README.md has it follow until you scroll or edit it.
- Seen: it follows to the end once, and stays there. On each later lap the playhead is out of view in bars 1 to 3.
- It depends on the zoom, the width and the length. It also happened with 6 bars at 90% and 1475 pixels, and with 5 bars at 90% and 1266, at 80% and 1076, and at 67% and 1019. One pixel wider, those four follow as they should. It wasn't seen at 100%, or with 8 bars.

**2. A link that's opened first after a crash is dropped without a word.**

- Input: choose Rush Hour, and wait 8 seconds. Press Duplicate, rescue a note, wait 20 seconds, and kill the browser with SIGKILL. Start it again at the link that ends `#song=AXgAAAkEBgcCAQEAA2AAAWEAAWIAAQ`.
- Right: the page asks whether to replace your song with the link's, as README.md says, and as it does without the crash.
- Seen: it opens the link's 3 notes without asking. A tenth of a second later your own 250 notes take their place. There's no message, Undo is unavailable, and the link has gone from the address. So the song that you hear isn't the one that you were sent. Your own song is intact, and outlasts a reload.
- It also happened after a wait of 40 seconds, and in a fresh browser that was killed 1 to 3 seconds after the edits. It didn't when the song from before the edits was already your own.

**3. The grid jumps away under a press on a shield or a bar's number, and the click is lost.**

- Input: in a window 1280 pixels wide, duplicate bars 1 to 4 of Roadworks Ahead, and steamroll it. Just before bar 4 ends, press the shield at bar 2, beat 1, and let go 150 ms later, without moving the mouse.
- Right: the grid stays put, and the note is no longer protected. README.md says that the grid "holds still while you press on it", and counts a shield as an edit of the grid.
- Seen: the grid jumps to bar 5 during the press, and the note stays protected. The same press on "Bar 2" doesn't choose that bar. Earlier in the song, the press on the shield works.

### For the owner to decide

Each of these was tried, and may be deliberate. The limits on "heard", on checksums and on replaced songs have been answered already, and aren't asked again.

- **Should a drum roll keep a rescued hit that it passes over?** In the song of the link above, rescue the hat, and drag a roll from the fourth step back to the first. The hat is still drawn, but has lost its rescue and is squeezed out again. README.md says so, and Undo takes it back.
- **Should a note be dragged to where you can't see it?** Open the link that ends `#song=GHgAAAkEBgcGAQEAAhQ8BBdQAg`, and drag the note in bar 4 about a bar past the grid's right edge. The grid doesn't scroll, so the note lands in bar 6, out of sight, and erases the note that was there.
- **Should two drags of one slider be two steps to undo?** In Rush Hour, drag the bass from 3 to 8, play and stop the song, and drag it to 1. Undo gives 3, and nothing gives 8.
- **Is it acceptable that a rollback drops rescues?** Rescue a note, open the song in the page as it was at 7b5c3e1, change the tempo, and go back to today's page. The rescue is gone, and neither page says so. README.md gives this under Limits.

### What else was tried, with nothing found

All of it was done on the released site, in headless Chromium. Nobody listened to the sound.

- 150 generated songs of 1 to 16 bars, with many ties, rescues and switched-off parts, against a model written for this review. The links, the lost and rescued lists, the counts of slices, and the WAV files' lengths, pitches, silences and breaks all agreed.
- About 400 generated edits against a second model, with reloads between songs: clicks, drags and stretches by mouse in every part, Rescue, Duplicate and Delete.
- Double clicks on Rescue and Release, Undo by key after Release, and a change in a second tab.
- Following through changes of the window's size, the help, the wheel, another song and Undo, and on a phone's screen.
- The fullest song, with every note rescued or protected. It opened in about a second, and Release, a slider, Undo, both mixes and the WAV file each took under a third of a second.
- Links that are empty, cut short or badly escaped, or whose notes clash or run past the end, and a saved song that's cut short.

## 2027-01-09, a second look (8785db3)

The code is the same as in the review above, whose bugs are still open. This one looked at touch, the keys, the bids, the whole band, and leaving the page.

Two more bugs were found. In each, a press that was meant for something else changes the song. The change is saved without a word, and Undo takes it back only until you leave the page.

### Bugs, worst first

**1. On a phone, a touch that stops the grid's glide writes or erases a note.**

- Input: open Roadworks Ahead on a touch screen of 390 by 844. Flick the grid 200 pixels to the left, from an empty cell of the G6 row. A tenth of a second later, while it's still gliding, touch the same row in the middle of the screen to stop it.
- Right: the grid stops, and the song is unchanged. README.md has a finger scroll the grid, and a click write a note. The browser doesn't count this touch as a click, and the same touch on a bar's number only stops the grid.
- Seen: a G6 is written near the start of bar 2, and the C5 there is cut from six steps to one. A touch that lands on that C5 erases it.
- The song changed in all eight tries that caught the grid still gliding, after waits of 50 to 300 ms, in songs of 4 and 16 bars. On a phone even four bars have to be scrolled.

**2. The second half of a double click edits whatever the first half uncovers.**

- Input: open Roadworks Ahead in a window of 1920 by 950. Open "How it works", scroll to its end, and double-click Done.
- Right: the help closes, and the song is unchanged. Reading the help isn't an edit, and the page does ignore the second half of a double click on Rescue.
- Seen: the help closes, and the melody's G5 at bar 4, beat 2½, which lay under the button, is erased.
- It depends on the window's size. At 1440 by 800, it writes a note and cuts another short. On a phone of 390 by 844, a double tap on Done moves Slices from 6 to 8, and one on Cancel, in "Replace your song?", moves the melody's priority from 9 to 5.
- The list does it too. At 1024 by 700, double-click the first Hat in Squeezed out. The first click scrolls the grid under the mouse, and the second writes a kick at bar 3, beat 4¾.

### For the owner to decide

Each of these was tried, and may be deliberate.

- **Should a swipe that scrolls the page move a slider that it starts on?** At 390 by 844, swipe straight up from the left end of the bass's slider. The page scrolls, the bass is switched off, and 28 notes are squeezed out in place of 8. Slices and the tempo move in the same way. So does a plain slider in Chromium, but here it changes the saved song.
- **Should a pinch move a note?** On a phone, spread two fingers, with the first on the opening E5 of Roadworks Ahead. The page doesn't zoom, and the note goes with that finger, to B4. From an empty cell, the same pinch zooms and writes nothing.
- **Should choosing a lost note show its bids in a small window?** README.md says to choose one "to see who bid". At 1024 by 700, and on a phone, the page scrolls down to the grid, and the bids are off the top of the screen, by about 600 pixels at 390 by 844.
- **Should the grid work in a high-contrast theme?** With forced colors, it has no lines, no playhead, no shading of the slices that are heard, and no ring on a rescued note. The numbers in the two boxes that choose bars are cut off.

### What else was tried, with nothing found

All of it was done on the released site, in headless Chromium, with touch and forced colors emulated. No real phone was used, and nobody listened to the sound.

- About 680 generated edits in 20 songs, against a model written for this review: Insert, Delete, Copy and both Pastes on runs of bars, and Enter, stretching, Undo and Redo by key, in every part.
- The bids that the page shows for about 6,500 slices of 56 generated songs, in every key and scale. Their names, reasons, strengths, order and winners all agreed with a model. So did the whole band's pitches and levels, at 1,500 samples in each of 28 songs, though its drums' sounds weren't checked.
- Three laps of a loop at every tempo, as the browser renders it at 44.1, 48 and 96 kHz. Its notes and rests stayed in place.
- The shortcuts with the focus on a slider, a switch or a drop-down list, in the help, and after Clear.
- Reloading or quitting straight after a change, coming back to a cached or frozen tab after another has changed the song, opening tabs while a slider moves, and a browser that blocks storage.
- Links with a query, padding or trailing text, and a second link while the page is asking about the first.
- Sixteen bars at 60 bpm. With 15 chord notes held throughout, starting either mix or moving a slider took under a quarter of a second. Sweeping the tempo as it played peaked at about 600 MB, which fell back afterwards.
