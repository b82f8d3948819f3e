// The trees and tests that scenes start from.
import server/scenarios { wait }
import /src/main { with_server }
import /src/samples
import ./reading { expected }
import ./requests { add_nodes, upload, upload_and_accept }

// The tree of samples.tests, in which "all" and "mac" are groups.
pub fn with_sample_tree(scene: fn()) {
  with_server(() => {
    add_nodes(samples.sample_nodes())
    scene()
  })
}

pub const every_platform: [Str] = ["linux", "android", "windows", "mac-13", "mac-14"]

pub fn all_expected(test: Str) -> List<Text> { every_platform.map(name => expected(name, test)) }

// The groups "all" and "mac", and four platforms without children.
pub fn with_desktops(scene: fn()) {
  with_server(() => {
    add_nodes([
      samples.group("all", none),
      samples.platform("linux", 0),
      samples.platform("windows", 0),
      samples.group("mac", 0),
      samples.platform("mac-13", 3),
      samples.platform("mac-14", 3),
    ])

    scene()
  })
}

pub const every_desktop: [Str] = ["linux", "windows", "mac-13", "mac-14"]

// Linux expects "only" of test "t", and its machine's "newer" waits for review. Windows has
// nothing.
pub fn with_newer_output(scene: fn()) {
  with_server(() => {
    add_nodes([
      samples.group("all", none),
      samples.platform("linux", 0),
      samples.platform("windows", 0),
    ])
    upload_and_accept("t", "only", ["linux"])
    expect upload("linux", "t", "newer").status() == 200
    scene()
  })
}

// Four tests for a change to the tree to act on, with eight entries between them:
//   box     "old" at all, "new" at linux, and "old" again at android
//   font    "plain" at all, "thirteen" at mac-13, and "fourteen" at mac-14
//   legacy  "relic" at mac-13
//   menu    "apple" at mac
// The output "w" of font waits on mac-13, and "v" of legacy waits on linux.
pub fn with_releases(scene: fn()) {
  with_sample_tree(() => {
    upload_and_accept("box", "old", ["android", "windows", "mac-13", "mac-14"])
    upload_and_accept("box", "new", ["linux"])
    upload_and_accept("font", "plain", ["linux", "android", "windows"])
    upload_and_accept("font", "thirteen", ["mac-13"])
    upload_and_accept("font", "fourteen", ["mac-14"])
    upload_and_accept("legacy", "relic", ["mac-13"])
    upload_and_accept("menu", "apple", ["mac-13", "mac-14"])
    expect upload("mac-13", "font", "w").status() == 200
    expect upload("linux", "legacy", "v").status() == 200
    scene()
  })
}

// A test to rename, and two others that the rename should leave alone:
//   font       "plain" at all, "thirteen" at mac-13, and "fourteen" at mac-14
//   font/bold  "plain" at all
//   legacy     "relic" for linux alone
// Two outputs of font have waited for a minute: "w" on mac-13, and "x" on windows.
pub fn with_fonts(scene: fn()) {
  with_sample_tree(() => {
    upload_and_accept("font", "plain", ["linux", "android", "windows"])
    upload_and_accept("font", "thirteen", ["mac-13"])
    upload_and_accept("font", "fourteen", ["mac-14"])
    upload_and_accept("font/bold", "plain", every_platform)
    upload_and_accept("legacy", "relic", ["linux"])
    expect upload("mac-13", "font", "w").status() == 200
    expect upload("windows", "font", "x").status() == 200
    wait(1m)
    scene()
  })
}

// What `all_expected` gives for "font".
pub const font_files: List<Text> = ["plain", "plain", "plain", "thirteen", "fourteen"]
