// Helpers for the tests of what's wrong with a list.
import ./samples { alder, birch, site_list }
import ../sites

pub fn problem(text: Str) -> Text {
  _ = sites.read(text) catch e { return e.message }
  "none"
}

// The problem with a list in which Alder's row, on line 3, has this edit.
pub fn problem_with(part: Str, replacement: Str) -> Text {
  problem(site_list([birch, alder.replace(part, replacement)]))
}
