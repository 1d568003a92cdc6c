// The folder in which a shop keeps its files:
//
//     shop.json                the type that it owns, and what's standing
//     jobs/NAME/copy.json      a job's copy, its paging and its kept printings
//     jobs/NAME/picking.txt    its picking lists, as they were last printed
//     jobs/.lock-HASH/         an empty folder for each job's name, locked while that job is open
import codec
import io
import sha256
import ./formats
import ./manuscript { Manuscript }
import ./shop { Shop }

pub data Folder { path: Path }

// What went wrong, in words for the compositor.
pub data Problem { message: Text }

// The disk failed as a change was being written, so the file may have it or not.
pub data Doubt { message: Text }

pub fn Folder.read_shop(self, may_be_new: Bool = true) -> Shop {
  claim if succeeds {
    formats.shop_from_json returned _
      or (may_be_new and any io.read(_, _) failed e { e.reason is :missing })
  }

  bytes = io.read("{@path}/shop.json") catch e {
    if e.reason is :missing { return missing_shop(may_be_new) }
    fail Problem { message: "can't read the shop: {e.unquoted()}" }
  }

  decode_shop(bytes)
}

// A shop that has no file yet owns nothing. One that had a file has only mislaid it.
fn missing_shop(may_be_new: Bool) -> Shop {
  if not may_be_new { fail Problem { message: "shop.json is missing" } }
  Shop.new()
}

fn decode_shop(bytes: [u8]) -> Shop {
  formats.shop_from_json(bytes) catch e {
    fail Problem { message: "shop.json is wrong: {e.reason}" }
  }
}

// Changes the shop as it now is on the disk, while other editors wait their turn. The screen is
// frozen meanwhile, so it doesn't wait for long itself.
pub fn Folder.change_shop(self, may_be_new: Bool, change: readonly fn(edit Shop) fails Problem) {
  // The shop is read and written in a single turn, and no failure is hidden.
  claim never uses files except [io.update]
  claim io.update.calls.size == 1
  claim if succeeds { io.update returned _ }

  var is_writing = false
  io.update("{@path}/shop.json", wait: 3s, contents => {
    var current = if contents is some(bytes) {
      decode_shop(bytes)
    } else {
      missing_shop(may_be_new)
    }

    change(edit current)
    is_writing = true
    formats.shop_to_json(current).into_bytes()
  }) catch io.Error(e) {
    if is_writing { fail Doubt { message: e.unquoted() } }
    fail Problem { message: "can't save the shop: {e.unquoted()}" }
  }
}

// Returns none for a job that has never been saved.
pub fn Folder.read_copy(self, job: Str) -> Manuscript? {
  claim if succeeds and result is none {
    any io.read(_, _) failed e { e.reason is :missing }
  }

  bytes = io.read("{@path}/jobs/{job}/copy.json") catch e {
    if e.reason is :missing { return none }
    fail Problem { message: "can't read the job: {e.unquoted()}" }
  }

  formats.job_from_json(bytes) catch e {
    fail Problem { message: "jobs/{job}/copy.json is wrong: {e.reason}" }
  }
}

pub fn Folder.save_copy(self, job: Str, typed: Manuscript) {
  claim if succeeds { io.save(durable: true) returned _ }

  io.save("{@path}/jobs/{job}/copy.json", formats.job_to_json(typed)) catch e {
    fail Problem { message: "can't save the copy: {e.unquoted()}" }
  }
}

// Returns the name of the file.
pub fn Folder.save_picking_lists(self, job: Str, lists: Str) -> Text {
  path: Path = "{@path}/jobs/{job}/picking.txt"
  io.save(path, lists) catch e {
    fail Problem { message: "can't write the picking lists: {e.unquoted()}" }
  }

  "{path.display()}"
}

// Keeps a second editor out of the job, since each would save over the other's copy. The lock on
// its name holds if its folder is replaced or removed, and the lock on its folder holds if that's
// renamed or reached through a link.
pub fn Folder.lock_job(self, job: Str) -> (io.Lock, io.Lock) {
  // A job's name may be as long as a folder's can be, which leaves no room for a prefix.
  name_folder: Path = "{@path}/jobs/.lock-{codec.hex(sha256.sha256(job))}"
  {
    io.make_folders(name_folder)
    name_lock = io.lock("{name_folder}/", 0s)
    io.make_folders("{@path}/jobs/{job}")
    (name_lock, io.lock("{@path}/jobs/{job}/", 0s))
  } catch e {
    if e.reason is :busy {
      fail Problem { message: "{job} is already open in another editor" }
    }

    fail Problem { message: "can't open the job: {e.unquoted()}" }
  }
}
