// Sends a text to standard error a little at a time, so that it's never all in memory.
import system { FsError }
import unix { Stderr }

const piece_bytes = 1 << 16

pub data Unsent { reason: FsError }

// `text` is all that has been added, and `sent` is the part of it that has gone.
pub type Spool { pending: Text = "", pub readonly sent: ProofOnly<List<u8>> = proof_only([]) }

pub spec fn Spool.text(self) -> [u8] { @sent + @pending.bytes }

// Returns all that the function has written to standard error so far.
pub spec fn written() -> [u8] { Stderr.write.calls.flat_map(call => call.args.bytes) }

pub spec fn has_failed() -> Bool { Stderr.write returned :failed(_) }

pub fn Spool.new() -> Spool { Spool {} }

pub fn Spool.add(edit self, text: Str) {
  claim if succeeds { @text() == (old self).text() + text.bytes }
  claim if succeeds { @sent == old @sent + written() }
  claim fails == has_failed()

  @pending.add(text)
  if @pending.size >= piece_bytes { @flush() }
}

pub fn Spool.flush(edit self) {
  claim if succeeds { @text() == (old self).text() and @sent == @text() }
  claim if succeeds { @sent == old @sent + written() }
  claim fails == has_failed()

  if Stderr.write(@pending) is :failed(reason) { fail Unsent { reason } }
  @sent = proof_only(@sent + @pending.bytes)
  @pending.clear()
}
