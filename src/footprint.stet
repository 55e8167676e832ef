// The most memory that each thing which a run keeps can take, in bytes. That includes the growth of
// its table, and what the report will need for it. test/limit*.py check these against real peaks.
//
// A run adds them up as it goes. Measuring the process wouldn't do, since that lags behind the run,
// and misses both the report and the arrays that are yet to be filled.
import ./detail { Detail }
import ./program { Program }

pub const element = 8
pub const reading = 24  // A list is copied as it grows or is swept, and an old copy can linger.
pub const chain = 256
pub const caller = 12  // in each chain that it's in
pub const swallow = 672
pub const family = 320
pub const group = 1024
pub const output_site = 256  // in each group that it's in
pub const index_block = 128
pub const buffers = 1 << 20

const instruction = 128
const stack_line = 128     // apart from the names of the file and the function
const shown_value = 48     // apart from its variable's name
const events_per_step = 4  // A swallow has its own readings, its origin's and two causes'.

// Any birth may still be in memory at the end, and with --all it may then be a group of its own.
pub fn birth(detail: Detail) -> u16 {
  if detail is :all { 352 } else { 144 }
}

// What any run of the program may need for its labels and buffers, for one entry of its report,
// and for the readings of the step that takes it past its room.
pub fn fixed(file: Str, program: Program) -> Int {
  functions = Set.of(program.sites.filter_map(site => site.function))
  shown = program.shown_names()
  longest_stack = functions.keys().sum(name => file.size + name.size + stack_line)
    + shown.sum(name => name.size + shown_value)
  last_step = events_per_step * reading * shown.size
  buffers
    + instruction * program.sites.size
    + 2 * program.listing.size()
    + 3 * longest_stack
    + last_step
}
