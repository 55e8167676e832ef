// Decides how much memory a run may use, and when it has to stop for lack of it. What each thing
// counts for is in footprint.stet.
import runtime
import ./footprint
import ./program { Program }

// A run may use this much of the process's limit. The rest is a margin.
const usable = Share { parts: 15, whole: 16 }

// A run that keeps more than this of what it may use, even once it's compacted, would soon have to
// be compacted again, and would hardly move.
const crowded = Share { parts: 9, whole: 10 }

data Share { parts: Int, whole: Int }

// It rounds up.
fn Share.of(self, bytes: Int) -> Int { bytes - bytes / @whole * (@whole - @parts) }

pub data MemoryLimit {
  max_bytes: Int,        // of the whole process's memory, including the report's
  fixed_bytes: Int = 0,  // of those, for what any run of the program may need
}

// Returns none if the process has no limit.
pub fn of_process(file: Str, program: Program) -> MemoryLimit? {
  bytes = try runtime.read(:memory_limit)
  MemoryLimit { max_bytes: usable.of(bytes), fixed_bytes: footprint.fixed(file, program) }
}

// `room` is what a limit leaves for the arrays, bad values and report of one run.
pub type Budget { limit: MemoryLimit, pub readonly room: Int }

// Call this as the run starts, since it measures what the process has taken so far.
pub fn Budget.new(limit: MemoryLimit) -> Budget {
  Budget { limit, room: limit.max_bytes - limit.fixed_bytes - (runtime.read(:resident) else 0) }
}

// Whether there's room for what's kept, and for a new array of that size.
pub inline fn fits(room: Int, kept: Int, array_size: Size?) -> Bool {
  kept + footprint.element * (array_size else 0) <= room
}

// Whether a run that needed more room has to stop, if it still keeps that much once it's compacted.
// It has an `array_size` if the room was for a new array.
pub fn Budget.is_spent(self, kept: Int, array_size: Size?) -> Bool {
  not fits(@room, kept, array_size) or (array_size is none and kept > crowded.of(@limit.max_bytes))
}

// This is a last resort, in case the footprints are too low on some system. Freed memory that the
// runtime has kept doesn't count, since it will be used again, and the buffers are in use already.
pub fn Budget.has_overrun(self) -> Bool {
  resident = runtime.read(:resident) else return false
  in_use = resident - (runtime.read(:memory_idle) else 0)
  in_use - footprint.buffers > @limit.max_bytes - @limit.fixed_bytes
}
