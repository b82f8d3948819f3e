// Checks that the toolchain offers every module that src/ imports. One that it leaves out may still
// compile, but `stet doc` refuses it.
import exec
import ./support/server { check }

const sources: [(Str, [u8])] = embed "../src/"

// The project's own modules are imported by a path, which begins with `.` or `/`.
fn imported_modules() -> Set<Text> {
  var modules = Set<Text>()
  for (path, contents) in sources {
    if not (path.ends_with(".stet") or path.ends_with(".tests")) { continue }
    for line in contents.utf8_lossy().lines() {
      name = (line.strip_prefix("import ") else continue).cut(' ').0
      if not (name.starts_with(".") or name.starts_with("/")) { modules.add(name) }
    }
  }

  modules
}

fn main() {
  modules = imported_modules()
  check(modules.has("server/http"), "the imports are found")
  for name in modules {
    lookup = exec.run("stet doc --quiet {exec.any_argument(name)}")
    check(lookup.status is :exited(0), "the toolchain offers {name}")
  }
}
