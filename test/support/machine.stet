// Keeps other work on the machine from spoiling a check of the clock.
//
// Stet runs the scripts side by side, so they take turns by a lock on the built program's folder.
// The time that it reports for a script includes the wait for that turn.
import io
import settings
import tasks

// Waits until no other script is at work, and keeps them waiting until the result is dropped.
pub fn reserve() -> io.Lock { io.lock(program_folder()) }

// The same, for a script that only has to keep clear of those that call `reserve`.
pub fn share() -> io.Lock { io.lock(program_folder(), shared: true) }

fn program_folder() -> Path {
  settings.path("PROGRAM")?.parent() else panic("PROGRAM isn't a path with a folder")
}

// A hiccup of the machine spoils a try or two, and a fault that recurs spoils most of them. So a
// check has to pass four tries before it fails four. The pauses let other work on the machine end.
pub fn check_in_time<E>(problem: Str, passes: fn() -> Bool fails E) {
  var passed = 0, failed = 0
  while passed < 4 {
    if passes() {
      passed += 1
      continue
    }

    Log.line("{problem}")
    failed += 1
    if failed == 4 { panic("a check of the clock failed most of its tries") }
    _ = tasks.sleep(1s * 2.pow(failed))
  }
}
