// Keeps the plan in step with its file.
import io
import settings
import ./airport { Plan }
import ./plan_file

const check_interval = 1s

// A plan, and what its file looked like just before it was read.
pub type Loaded { pub readonly plan: Frozen<Plan>, stat: io.Stat? }
  claim @plan.is_consistent()

pub shared port Current = Loaded { get, set }

fn Loaded.get(self) -> Loaded { self }

fn Loaded.set(edit self, take newer: Loaded) { self = newer }

pub fn load(path: Path) -> Loaded {
  // The stat is taken first. A later one could be that of a file which replaced the one that was
  // read, and the old plan would then be taken for current.
  claim before io.stat(_) { io.read never called }
  claim if succeeds {
    any io.stat(seen) returned stat { seen == path and stat == result.stat }
  }

  claim if succeeds {
    any io.read(from, _) returned contents {
      from == path and plan_file.parse(contents) returns plan and identical(plan, result.plan)
    }
  }

  stat = io.stat(path)
  plan = plan_file.parse(io.read(path)) catch plan_file.Invalid(reason) {
    fail settings.invalid("--plan", "{reason}")
  }

  Loaded { plan: Frozen.of(plan), stat }
}

// Runs until it's canceled. If the file can't be read as a plan, the last good one stays in use.
pub fn follow(path: Path) {
  settings.on_reload([path], check_interval, _ => load(path), loaded => Current.set(loaded))
}

// Whether the file may have changed since this plan was read. That's so for a moment after each
// change, and for as long as the file is broken or missing.
pub fn Loaded.is_stale(self, path: Path) -> Bool {
  // A plan is never called current unless it's the one that its file describes now.
  claim if not result {
    any io.read(from, _) returned contents {
      from == path and plan_file.parse(contents) returns plan and identical(plan, @plan)
    }
  }

  // **Stale plans.** A plan is current exactly when its file is there, and looks as it did.
  claim io.stat called
  claim result
    == not any io.stat(seen) returned stat { seen == path and stat is not none and stat == @stat }

  stat = io.stat(path) catch _ { return true }
  stat is none or stat != @stat
}
