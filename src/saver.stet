// Saves each change to the record, and remembers whether that worked.
import ./record { Record }
import ./record_file { RecordFile }

// The view runs in a task of its own, so it reaches the file through a port. A port's methods can't
// wait for the disk, so this one lends the file out for each save.
pub shared port Saving = Saver { note, borrow_if_behind, give_back, is_up_to_date }

// `latest` is the last record that was noted, whether or not it could be saved.
pub type Saver { file: RecordFile?, latest: Record, is_saved: Bool = true }

pub fn Saver.new(take file: RecordFile, take latest: Record) -> Saver { Saver { file, latest } }

// Returns whether the record has changed.
fn Saver.note(edit self, record: Record) -> Bool {
  if record == @latest { return false }
  (@latest, @is_saved) = (record, false)
  true
}

fn Saver.borrow_if_behind(edit self) -> (RecordFile, Record)? {
  if @is_saved { none } else { (try @file.take(), @latest) }
}

fn Saver.give_back(edit self, take file: RecordFile, is_saved: Bool) {
  (@file, @is_saved) = (file, is_saved)
}

fn Saver.is_up_to_date(self) -> Bool { @is_saved }

// Returns whether the file has this record.
pub fn save_if_changed(record: Record) -> Bool {
  if Saving.note(record) {
    catch_up() catch _ { return false }
  }

  Saving.is_up_to_date()
}

// Saves the latest record if the file lacks it, and fails if that save does.
pub fn catch_up() {
  var (file, record) = Saving.borrow_if_behind() else return
  file.save(record) catch e {
    Saving.give_back(file, is_saved: false)
    fail e
  }

  Saving.give_back(file, is_saved: true)
}
