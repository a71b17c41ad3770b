# Steamroll a Band Flat

Write four bars of drums, bass, chords and melody, stacked like a sandwich, and send a steamroller over them. What's left is a single square wave that darts between the parts, as music did on early home computers. The page makes its own sound, and has no server.

It's written in Stet, whose pages are experimental. It has been tried only in Chromium.

    stet run --watch    # serves it at http://127.0.0.1:8080
    stet test           # runs the tests, most of which need Chromium
    stet prove          # proves the claims
    stet release        # writes the site to site/dist, to be served at the top of a site

## Using it

- **Steamroll it** plays the one voice, and **Hear the whole band** plays every note. Switch between them to compare.
- **The sliders** give each part a priority, where 0 switches it off, and set how thin the slices are. You hear a change at once.
- **Squeezed out** lists the notes that got no slice. Choose one, or drag the roller, to see who bid for a slice and who won.
- **On the grid,** click to add or erase a note, drag to move it, and pull its end to change its length. The shield under a melody note protects it. The arrow keys and Enter work too.
- **Tunes** has four songs to start from, and an empty one. The browser keeps one song, which you can copy as a link or save as a WAV file. Undo lasts until you leave the page, or until another tab changes the song.

## How a slice is won

A step of the grid is a sixteenth note, and is cut into 1 to 8 slices. A note is active for all of its steps, except that a drum is active for only the first half of its step, rounded up to a whole slice. Each active note bids its part's priority times a weight.

| The note is | Its weight |
|-|-|
| a protected melody note, in its opening slice | It wins outright, even if the melody is switched off |
| beginning: in its first step, until it has had one slice, or a third of a step for bass and drums | 10 |
| holding on | 4 |
| in its tail: the second half of a melody or bass note, but never its first two steps | 1 |
| under a chord's top note, while flicker is off | 0 |

A tie goes to the higher layer. Within a chord it goes to the note that has waited longest, so the chord flickers, and among drums it goes to the kick and then the snare.

## The break before a repeated note

Where a note wins its opening slice, and the slice just before it has the same pitch, in any part, or a hit of the same drum, that earlier slice ends in silence. The break lasts 10 ms, or half of the slice if that's less, rounded down to a whole sample, and the new note still begins on time. The song loops, so its last slice counts as the one before its first, even where one note lasts the whole song.

There's no break anywhere else: not between different pitches, not within a held note, and not where a note comes in, or comes back, after its opening slice. The speaker and the WAV file have the same breaks. The earlier slice still belongs to its note, so the counts and the drawings don't show them, and **Hear the whole band** has none.

## The rules

These are proved for every band and every setting. The first five are claims on the type `Strip`, in site/src/strip.stet.

- At most one note sounds in a slice, and it's a note that's active at that moment, in a step where it's written.
- A protected melody note always gets its opening slice.
- Every note of the band is either heard or listed as lost. None is both, and none is listed twice. "Heard" means that it has at least one slice, however thin.
- No slice is silent while a part that's switched on has an active note.
- A part that's switched off gets no slices, apart from protected openings.
- The melody and the bass each play one note at a time, and no two notes overlap on one row of a part. A saved song or a link is checked for this as it's read, and is refused if it breaks the rule.
- The flattened sound has only three levels: up, down and silent.
- In that sound, a note that wins its opening slice never runs together with the same pitch or drum before it: it gets its whole break. Telling which notes have the same pitch or drum is only tested, for every pair of rows in every key.
- Every slice that has a note sounds from its first sample, and for at least half of its length. That it sounds at that note's pitch is only tested.

These are only tested.

- That the best bid wins, with the weights and ties above, and that a drum lasts for just half of its step. The strip is compared with a separate model, on generated bands.
- That there's no break anywhere else, and that none is longer than the rule says. The silences are compared with a separate model, on the four tunes and on generated songs.
- That each slice of the sound has its owner's pitch and begins on time, and that the speaker and the WAV file get that sound. No test can say whether it sounds good.
- What the page shows: the lost list, the counts, the bids and the drawings.
- Editing, undo, saving and links.

## The code

It's all in site/src.

| Files | What they have |
|-|-|
| band, settings, auction, strip, tally | The notes and the flattening, with the claims |
| pitch, song, tunes, synth, wav, link, gesture, shapes, trace | The other plain functions |
| studio, player, speaker, editing, opening, commands | The page's state |
| app and the rest | The views |

The page uses Stet's look, icons, tabs, menus, dialogs, toasts, tooltips, shortcuts and undo. It leaves out three parts that might seem to fit.

- extra/data_table: the lost notes are a list of buttons in playing order, in a narrow column, with nothing to sort or select.
- extra/sortable: the layers keep their order, and a note is dragged to a time and a pitch, not to a place in a list.
- extra/zoomable: a drag on the picture moves the roller, and a drag on the grid writes notes, so neither can pan.
