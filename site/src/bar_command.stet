// The commands on the chosen bars: when each is available, and what it does to the band.
import ./band { Band, Part, most_bars }
import ./splicing { Bars, Voice, holds }

pub type BarCommand = insert_before | insert_after | duplicate | delete | paste | paste_only(Part)

pub table Obstacle | reason: Str {
  too_long         | "would make more than 16 bars"
  no_bars          | "would leave no bars"
  nothing_copied   | "nothing is copied yet"
}

pub fn BarCommand.label(self) -> Text {
  match self {
    :insert_before => "Insert before"
    :insert_after => "Insert after"
    :duplicate => "Duplicate"
    :delete => "Delete"
    :paste => "Paste"
    :paste_only(part) => "Paste {part.name} only"
  }
}

// Why the command is unavailable, if it is.
pub fn BarCommand.obstacle(self, band: Band, chosen: Bars, copied: Band?) -> Obstacle? {
  reach = match self {
    :insert_before | :insert_after => band.bars + 1
    :duplicate => band.bars + chosen.count()
    :delete => band.bars - chosen.count()
    :paste | :paste_only(_) => chosen.first + (copied?.bars else return :nothing_copied)
  }

  if reach > most_bars { return :too_long }
  if reach < 1 { :no_bars } else { none }
}

// Returns none if the command is unavailable.
pub fn BarCommand.applied_to(self, band: Band, chosen: Bars, copied: Band?) -> Band? {
  require chosen.last < band.bars

  spec length = @length_after(band, chosen, copied)
  claim (result is none) == (length < 1 or length > 16)
  claim if result is some(after) { after.bars == length }

  // No step is lost, added, reordered or changed, apart from those that are deleted or pasted over.
  claim if result is some(after) {
    every voice: Voice {
      every step in 0..16 * band.bars {
        if @keeps(voice.part, step, chosen, copied) {
          moved = step + 16 * @shift(step, chosen)
          holds(after.notes, voice, moved, moved) == holds(band.notes, voice, step, step)
        }
      }
    }
  }

  if @obstacle(band, chosen, copied) is not none { return none }

  match self {
    :insert_before => splicing.inserted(band, chosen.first, Band(bars: 1))
    :insert_after => splicing.inserted(band, chosen.last + 1, Band(bars: 1))
    :duplicate => splicing.inserted(band, chosen.last + 1, splicing.excerpt(band, chosen))
    :delete => splicing.deleted(band, chosen)
    :paste => splicing.pasted(band, chosen.first, try copied, Part.all)
    :paste_only(part) => splicing.pasted(band, chosen.first, try copied, [part])
  }
}

// The bars that the command would leave, or 0 if it has nothing to paste.
spec fn BarCommand.length_after(self, band: Band, chosen: Bars, copied: Band?) -> Int {
  count = chosen.last - chosen.first + 1
  match self {
    :insert_before | :insert_after => band.bars + 1
    :duplicate => band.bars + count
    :delete => band.bars - count
    :paste | :paste_only(_) => if copied is some(it) {
      max(band.bars, chosen.first + it.bars)
    } else {
      0
    }
  }
}

// Whether a part's step is neither deleted nor pasted over.
spec fn BarCommand.keeps(self, part: Part, step: Int, chosen: Bars, copied: Band?) -> Bool {
  is_under_copy = copied is some(it) and 16 * chosen.first <= step < 16 * (chosen.first + it.bars)
  match self {
    :delete => not 16 * chosen.first <= step < 16 * (chosen.last + 1)
    :paste => not is_under_copy
    :paste_only(only) => part != only or not is_under_copy
    else => true
  }
}

// How many bars later a step that's kept is played.
spec fn BarCommand.shift(self, step: Int, chosen: Bars) -> Int {
  count = chosen.last - chosen.first + 1
  is_after = step >= 16 * (chosen.last + 1)
  match self {
    :insert_before if step >= 16 * chosen.first => 1
    :insert_after if is_after => 1
    :duplicate if is_after => count
    :delete if is_after => -count
    else => 0
  }
}
