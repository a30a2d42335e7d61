import file_details
import net
import system { At, FakeDisk }
import tasks
import ./sample { changed }

const path: Path = "plan.json"

// The example plan has a buffer of 15 minutes.
fn newer_plan() -> Text { sample.with_buffer(20) }

fn disk_with_plan() -> FakeDisk {
  var disk = FakeDisk.new()
  disk.write_file("plan.json", sample.plan_json)
  disk
}

with Fs, Disk, FileInfo, FileControl = disk_with_plan()

// Renames a newer plan over the file, just after a read has got the old one's bytes.
type ReplacedDuringRead {}

ReplacedDuringRead is Fs {
  forward begin,
    write,
    list,
    list_with_stat,
    stat_path,
    prefetch,
    mkdir,
    mkdir_above,
    rename,
    remove

  fn read(self, at: At, max_bytes: Int) -> Fs.read {
    contents = Fs.read(at, max_bytes)
    io.save(path, newer_plan()) catch _ { panic("the fake disk failed") }
    contents
  }
}

test "a plan that's replaced while it's being read isn't taken for current" {
  loaded = with Fs = ReplacedDuringRead {} { load(path) }
  expect loaded.plan.timing.buffer == 15 * 60_000 and loaded.is_stale(path)

  reloaded = load(path)
  expect reloaded.plan.timing.buffer == 20 * 60_000 and not reloaded.is_stale(path)
}

test "a new file is noticed even if it has the old one's size and time" {
  loaded = load(path)
  before = io.stat(path) else panic("there's no plan")
  io.save(path, newer_plan())
  after = io.stat(path) else panic("there's no plan")
  expect after.size == before.size and after.modified == before.modified
  expect loaded.is_stale(path)
}

// Writes into the file that's there and puts its time back, as `cp -p` does.
fn rewrite_in_place(contents: Str) {
  before = io.stat(path) else panic("there's no plan")
  Fs.write_file("plan.json", contents)
  file_details.set_times(path, before.modified, before.modified)
}

test "a change is noticed even if the file keeps its identity, size and time" {
  loaded = load(path)
  before = io.stat(path)
  rewrite_in_place(newer_plan())
  expect io.stat(path) == before
  expect loaded.is_stale(path)
}

test "a plan is stale if its file can't be read" {
  loaded = load(path)
  Fs.read.answer_next(:failed(:denied))
  expect loaded.is_stale(path)
  expect not loaded.is_stale(path)
}

type NoSighup {}

NoSighup is Reload {
  fn wait(self, _seen: Int) -> Reload.wait {
    _ = tasks.sleep(forever)
    :timed_out
  }
}

type Update = renamed | in_place | broken | removed

fn apply(update: Update, buffer_minutes: Int) {
  plan = sample.with_buffer(buffer_minutes)
  match update {
    :in_place if io.stat(path) is not none => rewrite_in_place(plan)
    :renamed | :in_place => io.save(path, plan)
    :broken => io.save(path, changed(plan, "EK29", "AF12"))
    :removed => io.remove(path)
  }
}

// Two digits, so that every plan has the same size.
type BufferMinutes = Int where 14 <= it <= 17

test "however the file changes, an old plan is marked, and a good one is soon taken up" (
  updates: List<(Update, BufferMinutes)>,
) with Reload = NoSighup {} {
  with Current = load(path) {
    tasks.cancel_when(
      () => {
        for (update, minutes) in updates {
          is_good = update is :renamed | :in_place
          apply(update, minutes)
          loaded = Current.get()
          if not is_good or loaded.plan.timing.buffer != minutes * 60_000 {
            expect loaded.is_stale(path)
          }

          _ = tasks.sleep(3s)
          expect Current.get().is_stale(path) == not is_good
          if is_good { expect Current.get().plan.timing.buffer == minutes * 60_000 }
        }
      },
      () => follow(path),
    )
  }
}
