// Catches the report on its way to standard error.
import unix { Stderr }
import ./program { Program }
import ./report
import ./session { Outcome }

type Capture { bytes: List<u8> = [] }

Capture is Stderr {
  fn write(edit self, bytes: [u8]) -> Stderr.write {
    @bytes.extend(bytes)
    :done
  }
}

pub fn report_on(program: Program, outcome: Outcome, shows_all: Bool) -> Text {
  var capture = Capture {}
  with Stderr = edit capture {
    report.write("a.sim", program, outcome, shows_all) catch _ { panic("no write fails") }
  }

  capture.bytes.utf8_lossy()
}
