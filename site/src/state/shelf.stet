// The kept shifts, with a file for each in the browser's storage. Files have far more room than the
// open shift's slot, and answering a stoppage doesn't touch them. Unlike storage.records, a write
// here says whether it was stored, which a keep has to know before it closes the shift.
import browser
import json
import page
import time
import ../rules/kept { Edition, Kept }

pub const prefix = "palletizer-kept/"

pub type Status = unread | ready | refused

// Nothing is read until History is opened or a shift is kept.
pub var status = Status.unread
pub var shifts = List<Kept>()
pub var unreadable = 0
var keys = List<Text>()  // The files' keys at the last read, whether or not they could be read.

// This goes up with each change to the files, by this tab or another.
pub var version = 0

pub fn hear_change() { @version += 1 }

// Starts again if the files change meanwhile, so that a slow read can't bring back older ones.
pub fn read() {
  loop {
    began_at = @version
    files = await Storage.files(prefix) else {
      @status = :refused
      return
    }

    texts = await all_of(files, it => await Files.read_text(it.1))
    if began_at == @version {
      found = texts.filter_map(it => decode(try it))
      @unreadable = files.size - found.size
      @shifts = found
      @keys = files.map(it => it.0)
      @status = :ready
      return
    }
  }
}

pub data Refused {}

// The edition of a shift's file that's on disk now, or none if there's no file that can be read.
pub fn edition_of(id: Str) -> Edition? {
  match await Storage.get_file("{prefix}{id}") {
    :found(file) => Edition { id, stamp: (try decode(try await Files.read_text(file))).stamp }
    :missing => none
    :failed(_) => fail Refused {}
  }
}

fn decode(text: Str) -> Kept? {
  some(json.decode_saved<Kept>(text)) catch _ { none }
}

// An id that no file had at the last read. It isn't random, so two tabs that keep the same shift at
// the same moment write one file. A reopened shift keeps its id, even if its times change.
pub fn new_id(date: time.Date, start: Int) -> Text {
  var id = "{date}-{start}"
  while @keys.has("{prefix}{id}") { id.add("+") }

  id
}

// Writes a new edition of a shift's file, and returns once that's on disk.
pub fn store(shift: Kept) -> Edition {
  stamp = page.uuid()
  await write(shift.id, Kept { ..shift, stamp })
  Edition { id: shift.id, stamp }
}

pub fn drop(id: Str) { await write(id, none) }

fn write(id: Str, shift: Kept?) {
  file = if shift is some(it) { some(File([json.encode(it)], "shift.json")) } else { none }
  if not await Storage.set_file("{prefix}{id}", file) { fail Refused {} }
  @version += 1
  @shifts.retain(it => it.id != id)
  if shift is some(added) { @shifts.push(added) }
}
