// Replaces the index file (parts.stet) safely. The new file is written beside the old one, synced,
// and then renamed over it, so a kill or a power cut leaves one of them whole.
import file_changes { Writer }
import file_details
import io
import tasks
import ./parts { Part }

// Whether saving here would lose nothing but an index, which may be damaged or of another version.
pub fn is_safe_to_replace(path: Path) -> Bool fails io.Error {
  stat = io.stat(path) else return true
  if stat.kind is not :file { return false }
  stat.size == 0 or parts.has_any_signature(io.open(path))
}

// The file that's there isn't safe to replace.
pub data InTheWay {}

// A save is unconfirmed if the disk reported an error during the rename or after it. The new file
// is then usually in place, though a power cut may undo that. But if the rename failed and the file
// couldn't be read afterward, the old one may still be there.
pub type Saved = durable | unconfirmed

// Replaces the file, or fails and leaves it as it was. `fill` writes the other parts, and returns
// the root's contents.
pub inline fn save<E>(path: Path, fill: fn(edit Writer) -> List<u8> fails E | io.Error) -> Saved {
  // Otherwise a slip such as `build -o *.txt` would destroy a transcript.
  if not is_safe_to_replace(path) { fail InTheWay {} }

  // A durable save would sync the file, rename it and sync its folder, but not say which of those
  // failed. So the syncs are done here.
  var ready: Part? = none
  file_changes.save_by_writer(path, durable: false, (edit out) => {
    root = parts.write_file(edit out, fill)
    out.sync()

    // Another file may have been saved there meanwhile.
    if not is_safe_to_replace(path) { fail InTheWay {} }
    ready = root
  }) catch io.Error(error) {
    // After this error, which is a failing disk's, the rename may or may not have been made.
    if error.reason is :other and ready is some(root) and may_have_root(path, root) {
      return :unconfirmed
    }

    fail error
  }

  sync_name(path) catch _ { return :unconfirmed }
  :durable
}

fn sync_name(path: Path) {
  // If the path is a link, the new name is in the folder that it leads to.
  io.sync_parent(file_details.resolve_link(path))

  // That does nothing if the folder can't be read, but many disks save a name along with its file.
  file = io.open(path)
  file.sync() catch error {
    file.close()  // Dropping it would print the error in the runtime's own words.
    fail error
  }
}

// If the file can't be read, there's no promising that it's still the old one.
fn may_have_root(path: Path, root: Part) -> Bool {
  (parts.root_of(io.open(path)) == root) catch e {
    e is io.Error(error) and error.reason is not :missing
  }
}

// Sends what's been written to the disk while `work` runs, so that little is left for the last
// sync.
pub inline fn while_syncing<E>(edit out: Writer, work: fn() fails E | io.Error) {
  if out.position() < worth_syncing { return work() }

  with Handoff = Held { writer: out.take() } {
    (_, synced) = tasks.all(() => work(), () => sync(Handoff.take_writer()))
    out = synced
  }
}

// Only the first function of `tasks.all` can take what it captures, and only that one can start
// cores.
shared port Handoff = Held { take_writer }

type Held { writer: Writer }

fn Held.take_writer(edit self) -> Writer { @writer.take() }

const worth_syncing = 1024 * 1024

fn sync(take writer: Writer) -> Writer {
  var out = writer
  out.sync()
  out
}
