// Keeps the readings of each birth record. They're all in one list, so that a birth allocates
// nothing, and the room that one leaves can be used by others of any size.
import ./place { Here }
import ./shown { Reading }
import ./word { Record }

// Where one record's readings are in the list.
data Extent { start: Size = 0, end: Size = 0 }

pub type Logbook {
  readings: List<Reading> = [],
  extents: List<Extent> = [],        // by record
  pub readonly peak_size: Size = 0,  // Dropping readings may not give their memory back.
}
  claim every extent in @extents { extent.start <= extent.end <= @readings.size }

pub spec fn Logbook.kept(self, record: Int) -> [Reading] {
  extent = @extents.get(record) else return []
  @readings[extent.start..extent.end]
}

pub fn Logbook.new() -> Logbook { Logbook {} }

pub fn Logbook.size(self) -> Size { @readings.size }

pub fn Logbook.of(self, record: Record) -> [Reading] {
  claim result == @kept(record)

  @readings[@extents[record].start..@extents[record].end]
}

// The record has to be one that it has had, or else the next.
pub fn Logbook.put(edit self, record: Record, here: Here) {
  claim @kept(record) == here.held()
  claim every other: Int { other == record or @kept(other) == (old self).kept(other) }

  start = @readings.size
  here.shown.read(here.site, here.callers, here.cells, edit @readings)
  @peak_size = max(@peak_size, @readings.size)
  extent = Extent { start, end: @readings.size }
  if record == @extents.size { @extents.push(extent) } else { @extents[record] = extent }
}

// Leaves the other records with no readings.
pub fn Logbook.retain(edit self, is_live: [Bool]) {
  claim every record in 0..is_live.size {
    @kept(record) == if is_live[record] { (old self).kept(record) } else { [] }
  }

  var kept = List<Reading>()
  kept.reserve(@readings.size)
  for record, edit extent in @extents {
    start = kept.size
    if is_live[record] { kept.extend(@readings[extent.start..extent.end]) }
    extent = Extent { start, end: kept.size }
  }

  @readings = kept
}

// Keeps just those records, numbered by their positions, and gives back the rest of its memory.
pub fn Logbook.compact(edit self, records: [Record]) {
  claim every position, record in records { @kept(position) == (old self).kept(record) }

  var readings = List<Reading>(), extents = List<Extent>()
  readings.reserve(records.sum(record => @of(record).size))
  extents.reserve(records.size)
  for record in records {
    start = readings.size
    readings.extend(@of(record))
    extents.push(Extent { start, end: readings.size })
  }

  self = Logbook { peak_size: readings.size, readings, extents }
}
