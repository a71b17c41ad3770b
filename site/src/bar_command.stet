// The commands on the chosen bars: when each is available, and what it does to the band.
import ./band { Band, Part, most_bars }
import ./splicing { Bars }

pub type BarCommand = insert_before | insert_after | duplicate | delete | paste | paste_only(Part)

pub table Obstacle | reason: Str {
  too_long | "would make more than 16 bars"
  no_bars | "would leave no bars"
  nothing_copied | "nothing is copied yet"
}

pub fn BarCommand.label(self) -> Text {
  match self {
    :insert_before => "Insert before"
    :insert_after => "Insert after"
    :duplicate => "Duplicate"
    :delete => "Delete"
    :paste => "Paste"
    :paste_only(part) => "Paste {part.name} only"
  }
}

// Why the command is unavailable, if it is.
pub fn BarCommand.obstacle(self, band: Band, chosen: Bars, copied: Band?) -> Obstacle? {
  reach = match self {
    :insert_before | :insert_after => band.bars + 1
    :duplicate => band.bars + chosen.count()
    :delete => band.bars - chosen.count()
    :paste | :paste_only(_) => chosen.first + (copied?.bars else return :nothing_copied)
  }

  if reach > most_bars { return :too_long }
  if reach < 1 { :no_bars } else { none }
}

// Returns none if the command is unavailable.
pub fn BarCommand.applied_to(self, band: Band, chosen: Bars, copied: Band?) -> Band? {
  require chosen.last < band.bars

  if @obstacle(band, chosen, copied) is not none { return none }

  match self {
    :insert_before => splicing.inserted(band, chosen.first, Band(bars: 1))
    :insert_after => splicing.inserted(band, chosen.last + 1, Band(bars: 1))
    :duplicate => splicing.inserted(band, chosen.last + 1, splicing.excerpt(band, chosen))
    :delete => splicing.deleted(band, chosen)
    :paste => splicing.pasted(band, chosen.first, try copied, Part.all)
    :paste_only(part) => splicing.pasted(band, chosen.first, try copied, [part])
  }
}
