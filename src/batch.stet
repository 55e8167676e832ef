// Turns outputs into lines, and gathers them so that they take few writes.
import ./machine { Output }
import ./numeral
import ./place { Address }
import ./program { Program }

pub const full_bytes = 1 << 16

pub type Batch { lines: Text = "", labels: Map<Address, Text> = Map() }

pub fn Batch.new() -> Batch { Batch {} }

pub inline fn Batch.add(edit self, output: Output, program: Program) {
  @lines.add(@labels.get_or_insert_by(output.site, () => program.excerpt(output.site)))
  if output.index is some(index) { @lines.add("[{index}]") }
  @lines.add(" = {numeral.of(output.value.value())}\n")
}

pub fn Batch.is_full(self) -> Bool { @lines.size >= full_bytes }

// Empties it, and returns false if its lines couldn't be printed.
pub fn Batch.send(edit self, print: fn(Str) -> Bool) -> Bool {
  is_printed = @lines.is_empty() or print(@lines)
  @lines.clear()
  is_printed
}
