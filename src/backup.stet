// Keeps the officer's latest text in a file beside the cable, until the cable itself is saved.
import io
import ./error_lines { has_no_errors }

pub type Backup {
  cable: Path,
  pub readonly text: Text,
  // Another run may be editing the same cable, so each run takes a name of its own.
  pub readonly file: Path? = none,
  // Why `text` is only in memory, if it is.
  pub readonly failure: io.Error? = none,
}
  claim has_no_errors(@text)

// `start` came from a file, so it needs no backup.
pub fn Backup.new(cable: Path, start: Str) -> Backup {
  proved require has_no_errors(start)

  Backup { cable, text: start }
}

fn draft_name(cable: Path, number: Int) -> Path { "{cable}.draft-{number}" }

fn save_under_free_name(cable: Path, text: Str) -> Path {
  var number = 0
  loop {
    number += 1
    file = draft_name(cable, number)
    io.save_new(file, text) catch io.Error { reason: :exists, .. } { continue }
    return file
  }
}

fn Backup.write(edit self) {
  if @file is some(file) {
    io.save(file, @text)
  } else {
    @file = save_under_free_name(@cable, @text)
  }
}

// A failure doesn't end the session, since saving the cable may still work.
pub fn Backup.keep(edit self, text: Str) {
  proved require has_no_errors(text)
  claim @text == text

  // A new text is written to the backup's file, or else the failure is recorded.
  claim if text != old @text and @failure is none {
    @file is some(file)
      and ((any io.save(to, written) returned _ { to == file and written == text.bytes })
        or any io.save_new(to, written) returned _ { to == file and written == text.bytes })
  }

  claim if @failure is not none { io.save failed _ or io.save_new failed _ }

  // It only overwrites the backup's file, and that's one that it made under a free name.
  claim never uses files except [io.save, io.save_new]
  claim before io.save(to, _, _) { old @file == some(to) }
  claim before io.save_new(to, _, _) {
    any number in 1..=Int.max_value() { to == draft_name(old @cable, number) }
  }

  claim @file == old @file or any io.save_new(to, _) returned _ { @file == some(to) }

  if text == @text and @failure is none { return }
  @text = text
  @failure = none
  @write() catch e { @failure = e }
}

pub fn Backup.discard(self) {
  claim never uses files except [io.remove]
  claim before io.remove(removed, _) { @file == some(removed) }

  if @file is some(file) { io.remove(file) }
}
