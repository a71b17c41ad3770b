# Steamroll a Band Flat

Write up to sixteen bars of drums, bass, chords and melody, stacked like a sandwich, and send a steamroller over them. What's left is a single square wave that darts between the parts, as music did on early home computers. The page makes its own sound, and has no server.

It's written in Stet, whose pages are experimental. It has been tried only in Chromium.

    stet run --watch    # serves it at http://127.0.0.1:8080
    stet test           # runs the tests, most of which need Chromium
    stet test --scripts # also runs the scripts in test/, which need Python 3
    stet prove          # proves the claims
    stet release        # writes the site to site/dist, to be served at the top of a site

## Using it

- **Steamroll it** plays the one voice, and **Hear the whole band** plays every note. Switch between them to compare.
- **The sliders** give each part a priority, where 0 switches it off, and set how thin the slices are. You hear a change at once. Drags of one slider in a row are one step to undo.
- **Squeezed out** lists the notes that got no slice. Choose one, or drag the roller, to see who bid for a slice and who won. Choosing one also brings its bar into view on the grid. **Rescue** brings one back.
- **On the grid,** click to add or erase a note, drag to move it, and pull its end to change its length. A press is a drag once it reaches another cell or goes more than 5 pixels, or 10 for a finger or a pen. A finger that starts on an empty cell scrolls the grid, so it can't drag out a long note or a drum roll. The shield under a melody note protects it. The arrow keys and Enter work too.
- **Tunes** has four songs to start from, and an empty one. Once you've changed anything in one, even a slider, it's your own, and the page asks before a tune or a link replaces it, even just after a crash. The browser keeps one song, which you can copy as a link or save as a WAV file. If it can't be read, the page says so and opens another. Undo goes back 200 changes, and lasts until you leave the page, or until another tab changes the song.

## Scrolling and quick presses

- **A touch that stops a glide** does nothing else, wherever it lands and however it then moves, except that it can scroll again. The next tap counts as usual, and so does a tap while the grid follows the playhead.
- **A swipe that scrolls the page** leaves the song, Undo and Redo as they were, even if it starts on a slider. A tap sets a slider. Once a finger has gone more than 15 pixels, and more sideways than up or down, it's dragging the slider, which you hear as it goes. That's saved when the finger lifts, and dropped if the touch is interrupted.
- **A double click or tap** is a press that begins within half a second of the last one's end, and within 30 pixels of it. Its second half does nothing if what the first half pressed has gone from under it, as when that closed a dialog, a menu or a drop-down list, or scrolled the page to a note. Other quick presses all count, so a double click on Duplicate duplicates twice. On Rescue and Release, it's the browser that says what's a double click, and one acts on just one note.

## Bars

A song has 1 to 16 bars, and loops after its last. The tunes, the empty song, and links and saves from earlier versions of the page have four. Links and saving keep the length, and changing it makes a song your own. Past four bars, the grid scrolls.

Click or tap a bar's number to choose it. For a run of bars, Shift-click another, or pick the first and the last above the grid. Left and Right work too, with or without Shift. The choice keeps its bar numbers after a command, as far as the song still reaches.

The commands above the grid act on the chosen bars, and all but the last act on all four parts.

| Command | What it does |
|-|-|
| Insert before, Insert after | Adds one empty bar beside the chosen ones |
| Duplicate | Inserts a copy of them straight after them |
| Delete | Removes them, and closes the gap |
| Copy | Remembers them as they are now, until the next Copy or until you leave the page, even if you open another song. Notes keep their rows |
| Paste | Replaces as many bars as were copied, from the first chosen bar, and lengthens the song if it runs past the end |
| Paste drums only, named for the open part | Does the same for that part alone |

- Each command but Copy is one step to undo, even a Paste that changes nothing. One that would leave no bars or more than 16, or has nothing to paste, is unavailable, and the page says why.
- Outside the bars and parts that it inserts, deletes or pastes over, a command keeps every step of every note, in order, with its row and its mark of protection or rescue, and adds none.
- A copy takes only the steps that lie in the chosen bars, and a note loses only those that are deleted or pasted over. After Delete, what's left of it is one note. Where bars are inserted or pasted into its middle, it becomes two. Separate notes are never joined, and every piece and copy keeps its note's mark, or lack of one.
- When the length changes, the music and the roller carry on from the same bar number and beat, or from the top if the song no longer reaches that far. A parked roller does the same.

## Following the playhead

While the music plays, the grid follows the playhead, on every lap and at any zoom, and the page isn't scrolled. When the playhead comes to a bar that isn't all in view, the grid jumps so that the bar is at its left. Where a bar doesn't fit, as on a phone, it goes by beats.

Once you scroll or edit the grid, it stays put until you next start the music. A switch between the two mixes isn't a start.

- An edit is anything that you do to the notes in the grid's panel: a click, a drag or a key that writes, a shield, Protect all, Protect none, Clear, or a command for bars other than Copy. The grid also holds still while you press on its cells.
- It goes on following after a slider, Rescue, Release, Undo, another part, another song, or a change of the window's size.

## Rescuing a note

Every note in **Squeezed out** has a Rescue button. A melody note's protects it. A bass, chord or drum note's marks it as rescued.

- A rescued note takes one slice without bidding, the earliest that it can have, even if its part or flicker is switched off. It can't have a protected melody note's opening. Afterwards it bids as usual, and that slice counts as one that it has had.
- Where several want one slice, it goes to the one that stops being active soonest, then to the higher layer, then to the lower row. The others try their next slice. The bids for a slice show all that want it as "rescued", in that order, after any protected opening.
- One that gets no slice stays rescued, and is in Squeezed out with "no slice left" in place of its cause and its Rescue button.
- A rescued note has a ring on the grid. Under Squeezed out, **Rescued** lists these notes in playing order, each with a Release button, and is hidden when there are none. Choosing one works as it does in Squeezed out.
- Rescue and Release change that one note's mark and nothing else in the song, and each is one step to undo.
- A note stays rescued when it's moved, stretched, cut, split or copied, and in links and saves. A newly drawn one isn't rescued, so a drum roll takes the rescue off a hit that it passes over. Protect all and Protect none leave these notes alone.
- A song with no rescued note has the link and the sound that it had before notes could be rescued.

## How a slice is won

A step of the grid is a sixteenth note, and is cut into 1 to 8 slices. A note is active for all of its steps, except that a drum is active for only the first half of its step, rounded up to a whole slice. Each active note bids its part's priority times a weight.

| The note is | Its weight |
|-|-|
| a protected melody note, in its opening slice | It wins outright, even if the melody is switched off |
| rescued, and hasn't had a slice yet | It goes ahead of every bid, even if its part is switched off |
| beginning: in its first step, until it has had one slice, or a third of a step for bass and drums | 10 |
| holding on | 4 |
| in its tail: the second half of a melody or bass note, but never its first two steps | 1 |
| under a chord's top note, while flicker is off | 0 |

A tie goes to the higher layer. Within a chord it goes to the note that has waited longest, so the chord flickers, and among drums it goes to the kick and then the snare.

## The break before a repeated note

Where a note wins its opening slice, and the slice just before it has the same pitch, in any part, or a hit of the same drum, that earlier slice ends in silence. The break lasts 10 ms, or half of the slice if that's less, rounded down to a whole sample, and the new note still begins on time. The song loops, so its last slice counts as the one before its first, even where one note lasts the whole song.

There's no break anywhere else: not between different pitches, not within a held note, and not where a note comes in, or comes back, after its opening slice. The speaker and the WAV file have the same breaks. The earlier slice still belongs to its note, so the counts and the drawings don't show them, and **Hear the whole band** has none.

## Limits

- **"Heard" means having one slice.** A chord's C4 that begins and ends with a melody's C4 counts as heard, though the sound is the same without it, sample for sample. So does a bass C2 that wins one 10 ms slice, which is two thirds of a cycle.
- **A link has no checksum.** About one in seven changes to a single character of the link to Ode to Joy opens as another song.
- **A song that's replaced is kept only in Undo.** The page warns of that before it replaces one.
- **A note that's dragged past the grid's visible edge lands out of sight,** and replaces what's there.
- **A swipe that starts on the close-up may move the roller** as it scrolls the page.
- **A pinch that starts on a note moves it,** and doesn't zoom.
- **The grid can jump under a press on a shield or a bar's number** while it follows the playhead, and the press is then lost.
- **In a small window, choosing a lost note leaves its bids off the screen.**
- **A high-contrast theme hides much of the grid:** its lines, the playhead, the shading and the rings.
- **An earlier version of the page knows only four bars.** A four-bar song has the link that it always had, but that page calls any other link damaged. It opens a saved song as four bars if its notes fit, and otherwise can't read it.
- **No earlier version knows about rescues.** One calls a link that has a rescued note damaged. It opens a saved song without the marks, and drops the rescues when it next saves.

## The rules

### What's proved

These hold for every band, every length and every setting, with two gaps that they share.

- They're about what the page works out. That a click, a drag, a key or a button asks for the right thing, on the right cell, note or bars, is only tested. So is what the page then shows.
- They hold when the work finishes. That flattening, making the sound or an edit never stops with an error is only tested, and memory is assumed not to run out.

**The strip.** These are claims on the type `Strip`, in site/src/strip.stet.

- At most one note sounds in a slice, and it's a note that's active at that moment, in a step where it's written. For a drum, that's the first half of its step.
- A protected melody note always gets its opening slice.
- Any other slice goes to a rescued note that's active and hasn't had one, if there is such a note. Where there are several, it goes to the one that stops being active soonest, then to the higher layer, then to the lower row. So a rescued note is lost only if each of its slices went to a protected opening, or was another rescued note's first.
- A rescued note gets at most one slice without bidding.
- Every other slice goes to the best bid, with the weights and ties above. site/src/bidding_rules.stet gives these rules apart from the code. So without flicker, only a chord's top note is heard, apart from a rescued note's one slice.
- Every note of the band is either heard or listed as lost. None is both, and none is listed twice. "Heard" means that it has at least one slice, however thin.
- No slice is silent while a part that's switched on has an active note.
- A part that's switched off gets no slices, apart from protected openings and each rescued note's one slice.

**The flattened sound.**

- It has only three levels: up, down and silent.
- Each slice begins within one sample of its exact time.
- A slice of melody, chord or bass is a square wave at its note's pitch, apart from its break. Working out a row's pitch in hertz is only tested, for every row in every key. So is a drum's sound.
- A note that wins its opening slice never runs together with the same pitch or drum before it: it gets its whole break. Telling which notes have the same pitch or drum is only tested, for every pair of rows in every key.
- It's silent in those breaks and in the slices that have no note, and nowhere else. So a slice that has a note sounds from its first sample, and for at least half of its length.
- Writing it as a WAV file keeps every sample, in order, with a byte for each level. Of the file's header, only the sample rate and the count of samples are proved.

**Editing.**

- The melody and the bass each play one note at a time, no two notes overlap on one row of a part, and none runs past the end of the song. A saved song or a link is checked for this as it's read, and is refused if it breaks the rule.
- Protecting melody notes, or ceasing to, changes just those that were chosen, and nothing else about them.
- Rescuing or releasing a note changes that note's mark, and nothing else in the band. That the page leaves the rest of the song alone is only tested.
- A note keeps its mark of protection or rescue, or its lack of one, when it's moved, stretched or cut short.
- A melody note that's moved or stretched goes as far as it was dragged, or up to the grid's edge. Where a moved bass, chord or drum note lands is only tested. So is that a note leaves its old place, and that a click erases one.
- A melody note that's drawn is protected. Drawing never adds a rescue. That a drum roll takes the rescue off a hit that it's drawn over is only tested.
- Drawing, moving, stretching or erasing in one part keeps every note of the other parts. It keeps the song's length too, though for a stretch by the keyboard that's only tested.
- A press picks up only the note that's under it, and chord notes of the same start and length. Any other note is erased only if another has taken its place. How far it's cut short is only tested.

**Bars.** These are in site/src/bar_command.stet and splicing.stet.

- A command is refused just if it would leave no bars or more than 16, or has nothing to paste. Otherwise the song gets the length that it should. Which reason the page gives is only tested.
- Outside the bars and parts that it inserts, deletes or pastes over, a command keeps every step of every note, in order, with its row and its mark, and adds none.
- Copying, inserting, deleting and pasting bars each give exactly the notes that the rules above call for, including where a note is split, and that none are joined. That a command puts in the right notes, such as the chosen bars for Duplicate, is only tested, against a separate model.

**Links and tunes.** Putting a link in the address, and taking it out again, is only tested.

- Every song reads back from its link just as it was. That a link from an earlier version of the page opens as the same song is only tested.
- A link opens as exactly the song that's in it, or not at all, and reading one never stops with an error. A link has no checksum, so one that's garbled into another valid song opens as that song.
- A tune or a link replaces the song only if you've agreed, or the page has found that the song isn't your own. It looks only after it has waited for the browser to put back what a crash took. That the wait is long enough, and that the page then tells your song from a tune, is only tested. These proofs rely on Stet's experimental model of a page.

**The lists and the drawing.**

- The list of lost notes has each of them once, in playing order, and a note's cause is "switched off" only if its part is.
- The list of rescued notes has each of them once, in playing order, and no others.
- The strip is drawn from just the slices that were won, each with the note that won it.

### What's only tested

- The drums' sounds, and that the wave carries on from one slice to the next without a click. A separate model follows the wave sample by sample, on the four tunes and on generated songs. No test can say whether it sounds good.
- **Hear the whole band.**
- That the four tunes sound as they did before songs had a length or notes could be rescued, sample for sample, in both mixes.
- That the music keeps its bar and beat when the length changes. test/speaker.py checks this on the browser's audio clock.
- That the grid follows the playhead, and when it stops. test/speaker.py also watches it follow the real audio clock, and test/zoom.py does so at zooms from 25% to 175%.
- That scrolling, stopping a glide and the second half of a double click leave the song alone. test/glide.py and test/drop_down.py check what a page test can't. Touch has been tried only as Chromium emulates it, and a key stands in for the click in a drop-down list.
- That a slider answers within a tenth of a second. slow/sliders.py times each tune at 16 bars, in both mixes, and is run by hand. A notch usually takes 30 to 60 ms. In six runs of 144 notches, one run went over, at 132 ms. The fullest song, of 5,120 notes, works too, even with all but its melody rescued (test/largest.py), but there a slider takes about half a second, and an edit up to a second and a half.
- That the speaker and the WAV file get the flattened sound, and that the speaker plays one loop at a time. test/speaker.py checks the built page's calls to the browser's audio.
- What the page shows: the lost and the rescued lists, the counts, the bids, the drawings, and the link itself when the browser won't copy it.
- The rest of editing, such as telling a click from a drag, how long a new note is and how a whole chord moves, and undo and saving. test/crash.py kills a real browser, and checks that the song is still there. It also checks that a link or a tune then asks first, even on a slow disk.

The strip and the sound's silences are also compared with separate models, on the four tunes and on generated songs, and the strip on the fullest band too.

## The code

It's all in site/src.

| Files | What they have |
|-|-|
| band, settings, auction, bidding_rules, strip, tally | The notes and the flattening |
| splicing, bar_command | What the commands for bars do |
| pitch, song, tunes, synth, wav, link, gesture, shapes, trace | The other plain functions |
| studio, player, speaker, copier, editing, following, arranging, opening, commands, presses, glide | The page's state and its ports |
| app and the rest | The views |

The page uses Stet's look, icons, tabs, menus, dialogs, toasts, tooltips, shortcuts, list keys and undo. It leaves out four parts that might seem to fit.

- extra/data_table: the lost and the rescued notes are lists of buttons in playing order, in a narrow column, with nothing to sort or select.
- extra/sortable: the layers keep their order, and a note is dragged to a time and a pitch, not to a place in a list.
- extra/zoomable: a drag on the picture moves the roller, and a drag on the grid writes notes, so neither can pan.
- widgets/range_slider: choosing one bar would take two drags, and its thumbs wouldn't line up with a grid that scrolls.
