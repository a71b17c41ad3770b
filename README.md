# Steamroll a Band Flat

Write up to sixteen bars of drums, bass, chords and melody, stacked like a sandwich, and send a steamroller over them. What's left is a single square wave that darts between the parts, as music did on early home computers. The page cuts time into thin slices, gives each one to at most one note, and lists the notes that got none.

It makes its own sound, and has no server. It's written in Stet, whose pages are experimental, and has been tried only in Chromium.

## Try it

Run this, and open http://127.0.0.1:8080.

    stet run --watch

1. On a first visit, the page opens the tune Roadworks Ahead. **Squeezed out** says "8 of 104 notes".
2. Press **Steamroll it** to hear the one voice, and then **Hear the whole band** to compare.
3. Drag the **Bass** slider to its left end, which switches the bass off. Now 28 of 104 notes are squeezed out. Press **Undo**, and it's 8 again.
4. Press **Rescue** beside the first Hat in the list. It moves to **Rescued**, and 7 of 104 notes are squeezed out.

To write music of your own, click on the grid, or start from another song in **Tunes**. Keep it with **Copy a link** or **Save as WAV**.

## What's proved, and what's only tested

The proofs hold for every song and every setting, and are about what the page works out. That a click or a key asks for the right thing is only tested, and so is what the page then shows and plays. They also assume that the work finishes, without an error or a lack of memory.

- **Slices.** It's proved that at most one note sounds in a slice, and that it's active then. A protected melody note gets its opening slice, and every other slice is won by the rules below. Every note is either heard or listed as lost, and never both.
- **The lists.** It's proved that each lost or rescued note is in its list once, in playing order, and that "switched off" is given only if it's true. The strip is drawn from just the slices that were won.
- **The one voice.** It's proved that each slice begins on time, that a pitched note's slice is a square wave, that it's silent just in its rests and breaks, and that the WAV file keeps every sample. Working out a row's pitch, telling which notes share a pitch or a drum, the drums' sounds, the lack of clicks and most of the file's header are only tested. So is the whole band's sound.
- **The grid.** It's proved that no two notes clash and none runs past the end, that a note keeps its mark through an edit, and that marking one changes no other. An edit keeps the other parts' notes, and erases a note that it hasn't picked up only if another takes its place. Where a drawn or dragged note lands is proved for the melody. The rest of editing is only tested.
- **Bars.** It's proved when a command is refused, what length it leaves, and that it keeps the music outside the bars that it changes. Copying, inserting, deleting and pasting are each proved exact. That a command puts in the right notes is only tested.
- **Links.** It's proved that every song reads back from its link, and that a link opens as exactly the song that's in it or not at all, with no error. That earlier versions' links and saves still open is only tested.
- **Your own song.** It's proved, in Stet's experimental model of a page, that a tune or a link replaces the song only if you've agreed or the page has found that it isn't your own. The page looks only after it has waited for what a crash took to come back. That wait relies on an order of storage's answers that was seen, and isn't promised. Telling your song from a tune is only tested.

Saving, Undo, presses, scrolling, playback and speed are only tested, and touch only as Chromium emulates it. No test can say whether it sounds good.

## The rules

### How a slice is won

A step of the grid is a sixteenth note, and is cut into 1 to 8 slices. A note is active for all of its steps, except that a drum is active for only the first half of its step, rounded up to a whole slice. The sliders set how thin the slices are, and give each part a priority, where 0 switches it off. You hear a change at once.

Each slice goes to an active note, in this order.

1. **A protected melody note** wins its opening slice, even if the melody is switched off.
2. **A rescued note** that hasn't had a slice yet takes this one without bidding, even if its part or flicker is switched off. Where several want it, it goes to the one that stops being active soonest, then to the higher layer, then to the lower row, and the others try their next slice. Afterwards a rescued note bids as usual, and that slice counts as one that it has had.
3. **The best bid** wins any other slice. Each active note of a part that's switched on bids its part's priority times a weight, and the slice is silent only if there's no bid.

| The note is | Its weight |
|-|-|
| beginning: in its first step, until it has had one slice, or a third of a step for bass and drums | 10 |
| holding on | 4 |
| in its tail, if tails may be borrowed: the second half of a melody or bass note, but never its first two steps | 1 |
| under a chord's top note, while flicker is off | 0 |

A tie goes to the higher layer. Within a chord it goes to the note that has waited longest, so the chord flickers, and among drums it goes to the kick and then the snare.

Drag the roller to see who bid for a slice and who won. The bids are shown in the order above, with "rescued" on each rescued note that wants the slice.

### The sound

**Steamroll it** plays the one voice, and **Hear the whole band** plays every note. Only one of them plays at a time, and it loops. The speaker and the WAV file get the same samples of the one voice.

- The one voice has three levels: up, down and silent. Each slice begins within one sample of its exact time.
- A slice of melody, chord or bass is a square wave at its note's pitch. The wave carries on from one slice to the next without a click.
- A repeated note has a break before it. Where a note wins its opening slice, and the slice just before has the same pitch, in any part, or a hit of the same drum, that earlier slice ends in silence. The break lasts 10 ms, or half of the slice if that's less, rounded down to a whole sample, and the new note still begins on time.
- The song's last slice counts as the one before its first, even where one note lasts the whole song.
- It's silent only in those breaks and in slices that have no note. So there's no break between different pitches, within a held note, or where a note comes in, or comes back, after its opening slice.
- A slice that has a break still belongs to its note, so the counts and the drawings don't show breaks. The whole band has none.

### Lost notes and marks

**Squeezed out** lists the notes that got no slice, in playing order, each with its cause. Choosing one shows the bids for its first slice, and brings its bar into view on the grid.

A note may have a mark, which protects a melody note and rescues any other.

- **Rescue** gives a lost note its mark. The shield under a melody note turns its mark on and off, and Protect all and Protect none do that for the whole melody, and no other part.
- A rescued note has a ring on the grid. **Rescued** lists these notes in playing order, each with a **Release** button, and is hidden when there are none. Choosing one works as it does in Squeezed out.
- A rescued note that gets no slice stays rescued. It's in Squeezed out with "no slice left" in place of its cause and its Rescue button.
- Rescue, Release and a shield change that one note's mark, and nothing else in the song.
- A note keeps its mark, or its lack of one, when it's moved, stretched, cut short, split or copied, and in links and saves.
- A newly drawn melody note is protected, and no newly drawn note is rescued. So a drum roll takes the rescue off a hit that it passes over.

### The grid

Click to add or erase a note, drag to move it, and pull its end to change its length. The arrow keys and Enter work too.

- The melody and the bass each play one note at a time. No two notes overlap on one row of a part, and none runs past the end of the song.
- A press picks up only the note that's under it, and for whole chords, the chord notes of the same start and length. They go as far as they're dragged, or up to the grid's edge.
- Any other note is cut short or erased only if another takes its place. The other parts and the song's length stay as they were.

### Bars

A song has 1 to 16 bars. The tunes and the empty song have four, and past four the grid scrolls.

Click or tap a bar's number to choose it. For a run of bars, Shift-click another, or pick the first and the last above the grid. Left and Right work too, with or without Shift. The choice keeps its bar numbers after a command, as far as the song still reaches.

The commands above the grid act on the chosen bars, and all but the last act on all four parts.

| Command | What it does |
|-|-|
| Insert before, Insert after | Adds one empty bar beside the chosen ones |
| Duplicate | Inserts a copy of them straight after them |
| Delete | Removes them, and closes the gap |
| Copy | Remembers them as they are now, until the next Copy or until you leave the page, even if you open another song. Notes keep their rows |
| Paste | Replaces as many bars as were copied, from the first chosen bar, and lengthens the song if it runs past the end |
| Paste drums only, named for the open part | Does the same for that part alone |

- A command that would leave no bars or more than 16, or has nothing to paste, is unavailable, and the page says why.
- Outside the bars and parts that it inserts, deletes or pastes over, a command keeps every step of every note, in order and on its row, and adds none.
- A copy takes only the steps that lie in the chosen bars, and a note loses only those that are deleted or pasted over. After Delete, what's left of it is one note. Where bars are inserted or pasted into its middle, it becomes two. Separate notes are never joined.
- When the length changes, the music and the roller carry on from the same bar number and beat, or from the top if the song no longer reaches that far. A parked roller does the same.

### Saving, links and Undo

- The browser keeps one song, even if it crashes. A link or a save has the whole song, including its length.
- A link or a saved song that can't be read, or whose notes break the grid's rules, is refused, and the page says so. In place of such a saved song, it opens another.
- Links and saves from earlier versions of the page open as the same song, which has four bars if they give no length. The other way round, a version that knows only four bars calls a link of any other length damaged, and opens a saved song as four bars if its notes fit, or else can't read it. One that knows no rescues calls a link that has one damaged, opens a saved song without them, and drops them when it next saves.
- **Tunes** has four songs to start from, and an empty one. Once you've changed anything in one, even a slider or its length, it's your own. The page asks before a tune or a link replaces your own song, even just after a crash.
- Undo goes back 200 changes, and lasts until you leave the page, or until another tab changes the song.
- Drags of one slider in a row are one step to undo. Rescue and Release are each a step, and so is each command for bars but Copy, even a Paste that changes nothing.

### Following the playhead

While the music plays, the grid follows the playhead, on every lap and at any zoom, and the page isn't scrolled. When the playhead comes to a bar that isn't all in view, the grid jumps so that the bar is at its left. Where a bar doesn't fit, as on a phone, it goes by beats.

Once you scroll or edit the grid, it stays put until you next start the music. A switch between the two mixes isn't a start.

- An edit is anything that you do to the notes in the grid's panel: a click, a drag or a key that writes, a shield, Protect all, Protect none, Clear, or a command for bars other than Copy. The grid also holds still while you press on its cells.
- It goes on following after a slider, Rescue, Release, Undo, another part, another song, or a change of the window's size.

### Presses and scrolling

- **A press on the grid is a drag** once it reaches another cell or goes more than 5 pixels, or 10 for a finger or a pen. A finger that starts on an empty cell scrolls the grid, so it can't drag out a long note or a drum roll.
- **A touch that stops a glide** does nothing else, wherever it lands and however it then moves, except that it can scroll again. The next tap counts as usual, and so does a tap while the grid follows the playhead.
- **A swipe that scrolls the page** leaves the song, Undo and Redo as they were, even if it starts on a slider. A tap sets a slider. Once a finger has gone more than 15 pixels, and more sideways than up or down, it's dragging the slider, which you hear as it goes. That's saved when the finger lifts, and dropped if the touch is interrupted.
- **A double click or tap** is a press that begins within half a second of the last one's end, and within 30 pixels of it. Its second half does nothing if what the first half pressed has gone from under it, as when that closed a dialog, a menu or a drop-down list, or scrolled the page to a note. Other quick presses all count, so a double click on Duplicate duplicates twice. On Rescue and Release, it's the browser that says what's a double click, and one acts on just one note.

## Limits

- **"Heard" means having one slice,** however thin. A chord's C4 that begins and ends with a melody's C4 counts as heard, though the sound is the same without it, sample for sample. So does a bass C2 that wins one 10 ms slice, which is two thirds of a cycle.
- **A link has no checksum.** About one in seven changes to a single character of the link to Ode to Joy opens as another song.
- **A song that's replaced is kept only in Undo.** The page warns of that before it replaces one.
- **The fullest song is slow.** With a tune at 16 bars, a slider answers within a tenth of a second. With 5,120 notes it can take half a second, and an edit a second and a half.
- **A note that's dragged past the grid's visible edge lands out of sight,** and replaces what's there.
- **A swipe that starts on the close-up may move the roller** as it scrolls the page.
- **A pinch that starts on a note moves it,** and doesn't zoom.
- **The grid can jump under a press on a shield or a bar's number** while it follows the playhead, and the press is then lost.
- **In a small window, choosing a lost note leaves its bids off the screen.**
- **A high-contrast theme hides much of the grid:** its lines, the playhead, the shading and the rings.

## The code

    stet test           # runs the tests, most of which need Chromium
    stet test --scripts # also runs the scripts in test/, which need Python 3
    stet prove          # proves the claims
    stet release        # writes the site to site/dist, to be served at the top of a site

The page is in site/src. Each claim stands beside its code, and the tests of x.stet are in x.tests. The strip, the sound and the commands for bars are also compared there with separate models.

| Files | What they have |
|-|-|
| band, settings, song, pitch, tunes | A song and its notes |
| auction, strip, tally | The flattening, and what became of each note |
| bidding_rules | The auction's rules for the claims, apart from its code |
| gesture, splicing, bar_command | What an edit of the grid or the bars does |
| synth, wav, link, shapes, trace | The sound, the WAV file, the link and the drawings' outlines |
| saving, history, studio, opening | The saved song, its changes and Undo, the song that's shown, and opening another |
| presses, leeway | Which presses count, and how far one may wander |
| editing, arranging, following, player, commands | The state of the grid, the chosen bars, the scrolling, the music and the shortcuts |
| speaker, copier | The ports to the browser's audio and clipboard |
| app and the rest | The views |
| helpers.tests | What the tests share |

The scripts do what a page test can't, in a real Chromium. test/support/chromium.py starts and kills it, and tab.py works the page.

| Script | What it checks |
|-|-|
| test/crash.py | The song outlasts a killed browser, and a link or a tune then asks first, even on a slow disk |
| test/speaker.py | The real speaker gets the right loop, and the roller and the grid keep up with its clock |
| test/glide.py, pen.py, drop_down.py | Glides, a pen, and a double click in a drop-down list, where a key stands in for the first click |
| test/zoom.py | The grid follows the playhead at zooms from 25% to 175% |
| test/largest.py | The fullest song works, even with all but its melody rescued |
| slow/sliders.py | The sliders answer in time. It's run by hand |

The page uses Stet's look, icons, tabs, menus, dialogs, toasts, tooltips, shortcuts, list keys and undo. It leaves out four parts that might seem to fit.

- extra/data_table: the lost and the rescued notes are lists of buttons in playing order, in a narrow column, with nothing to sort or select.
- extra/sortable: the layers keep their order, and a note is dragged to a time and a pitch, not to a place in a list.
- extra/zoomable: a drag on the picture moves the roller, and a drag on the grid writes notes, so neither can pan.
- widgets/range_slider: choosing one bar would take two drags, and its thumbs wouldn't line up with a grid that scrolls.
