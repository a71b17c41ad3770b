# Reviews

## 2027-01-09, after rescuing and following (6e586a2)

Three bugs were found. None of them loses a song, or gives a wrong strip or sound.

### Bugs, worst first

**1. At 90% zoom, the grid stops following the playhead by itself.**

- Input: set Chromium's zoom to 90%, in a window 1920 pixels wide. In Roadworks Ahead, press Duplicate three times, which makes 7 bars. Press Steamroll it, and touch nothing.
- Right: the grid goes back to bar 1 when the song comes round. README.md has it follow until you scroll or edit it.
- Seen: it follows to the end once, and stays there. On each later lap the playhead is out of view in bars 1 to 3.
- It depends on the zoom, the width and the length. It also happened with 6 bars at 90% and 1475 pixels, and with 5 bars at 90% and 1266, at 80% and 1076, and at 67% and 1019. One pixel wider, those four follow as they should. It wasn't seen at 100%, or with 8 bars.

**2. A link that's opened first after a crash is dropped without a word.**

- Input: choose Rush Hour, and wait 8 seconds. Press Duplicate, rescue a note, wait 20 seconds, and kill the browser with SIGKILL. Start it again at the link that ends `#song=AXgAAAkEBgcCAQEAA2AAAWEAAWIAAQ`.
- Right: the page asks whether to replace your song with the link's, as README.md says, and as it does without the crash.
- Seen: it opens the link's 3 notes without asking. A tenth of a second later your own 250 notes take their place. There's no message, Undo is unavailable, and the link has gone from the address. So the song that you hear isn't the one that you were sent. Your own song is intact, and outlasts a reload.
- It also happened after a wait of 40 seconds, and in a fresh browser that was killed 1 to 3 seconds after the edits. It didn't when the song from before the edits was already your own.

**3. The grid jumps away under a press on a shield or a bar's number, and the click is lost.**

- Input: in a window 1280 pixels wide, duplicate bars 1 to 4 of Roadworks Ahead, and steamroll it. Just before bar 4 ends, press the shield at bar 2, beat 1, and let go 150 ms later, without moving the mouse.
- Right: the grid stays put, and the note is no longer protected. README.md says that the grid "holds still while you press on it", and counts a shield as an edit of the grid.
- Seen: the grid jumps to bar 5 during the press, and the note stays protected. The same press on "Bar 2" doesn't choose that bar. Earlier in the song, the press on the shield works.

### For the owner to decide

Each of these was tried, and may be deliberate. The limits on "heard", on checksums and on replaced songs have been answered already, and aren't asked again.

- **Should a drum roll keep a rescued hit that it passes over?** In the song of the link above, rescue the hat, and drag a roll from the fourth step back to the first. The hat is still drawn, but has lost its rescue and is squeezed out again. README.md says so, and Undo takes it back.
- **Should a note be dragged to where you can't see it?** Open the link that ends `#song=GHgAAAkEBgcGAQEAAhQ8BBdQAg`, and drag the note in bar 4 about a bar past the grid's right edge. The grid doesn't scroll, so the note lands in bar 6, out of sight, and erases the note that was there.
- **Should two drags of one slider be two steps to undo?** In Rush Hour, drag the bass from 3 to 8, play and stop the song, and drag it to 1. Undo gives 3, and nothing gives 8.
- **Is it acceptable that a rollback drops rescues?** Rescue a note, open the song in the page as it was at 7b5c3e1, change the tempo, and go back to today's page. The rescue is gone, and neither page says so. README.md gives this under Limits.

### What else was tried, with nothing found

All of it was done on the released site, in headless Chromium. Nobody listened to the sound.

- 150 generated songs of 1 to 16 bars, with many ties, rescues and switched-off parts, against a model written for this review. The links, the lost and rescued lists, the counts of slices, and the WAV files' lengths, pitches, silences and breaks all agreed.
- About 400 generated edits against a second model, with reloads between songs: clicks, drags and stretches by mouse in every part, Rescue, Duplicate and Delete.
- Double clicks on Rescue and Release, Undo by key after Release, and a change in a second tab.
- Following through changes of the window's size, the help, the wheel, another song and Undo, and on a phone's screen.
- The fullest song, with every note rescued or protected. It opened in about a second, and Release, a slider, Undo, both mixes and the WAV file each took under a third of a second.
- Links that are empty, cut short or badly escaped, or whose notes clash or run past the end, and a saved song that's cut short.
