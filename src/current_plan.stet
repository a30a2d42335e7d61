// Keeps the plan in step with its file. It compares the file's bytes, since a new plan can have the
// old one's size, modification time and inode.
import io
import net
import settings
import tasks
import ./airport { Plan }
import ./plan_file

const check_interval = 1s

// A plan, and the bytes that it was read from.
pub type Loaded { pub readonly plan: Frozen<Plan>, source: Frozen<List<u8>> }
  claim @plan.is_consistent()
  claim if plan_file.parse(@source) returns plan { identical(plan, @plan) }
  // **Repeated stands.** Every answer comes from a Loaded, so none is from a file that has one.
  claim plan_file.lists_stands_once(@source)

pub shared port Current = Loaded { get, set }

fn Loaded.get(self) -> Loaded { self }

fn Loaded.set(edit self, take newer: Loaded) { self = newer }

pub fn load(path: Path) -> Loaded {
  claim if succeeds {
    any io.read(from, _) returned contents { from == path and contents == result.source[..] }
  }

  claim if succeeds {
    any io.read(from, _) returned contents {
      from == path and plan_file.parse(contents) returns plan and identical(plan, result.plan)
    }
  }

  source = io.read(path)
  plan = plan_file.parse(source) catch plan_file.Invalid(reason) {
    fail settings.invalid("--plan", "{reason}")
  }

  Loaded { plan: Frozen.of(plan), source: Frozen.of(source) }
}

// Runs until it's canceled. If the file can't be read as a plan, the last good one stays in use.
pub fn follow(path: Path) {
  var sighups = 0, last_failure: Text? = none
  while not tasks.is_canceled() {
    // SIGHUP brings the next check forward.
    if tasks.limit_waits(check_interval, () => Reload.wait(sighups)) is :again(total) {
      sighups = total
    }

    reload_if_stale(path) catch e {
      if tasks.is_canceled() { return }
      if last_failure != "{e}" {
        Log.line("reload: failed, so the last good plan is kept: {e}")
      }

      last_failure = "{e}"
      continue
    }

    last_failure = none
  }
}

fn reload_if_stale(path: Path) {
  if not Current.get().is_stale(path) { return }
  Current.set(load(path))
  Log.line("reload: done")
}

// Whether the file may have changed since this plan was read. That's so for a moment after each
// change, and for as long as the file is broken, unreadable or missing.
pub fn Loaded.is_stale(self, path: Path) -> Bool {
  // **Stale plans.** A plan is never called current while its file describes another.
  claim if not result {
    any io.read(from, _) returned contents {
      from == path and if plan_file.parse(contents) returns plan { identical(plan, @plan) }
    }
  }

  // It's current exactly when its file can be read, and has the same bytes.
  claim io.read called
  claim before io.read(_, max_bytes) { max_bytes >= @source.size }
  claim result
    == not any io.read(from, _) returned contents { from == path and contents == @source[..] }

  contents = io.read(path, max_bytes: @source.size) catch _ { return true }
  contents != @source[..]
}
