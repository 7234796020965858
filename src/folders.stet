// Reads the folders in a path, without looking at the disk.

pub table Problem | message: Str {
  absolute        | "the path has to be relative"
  outside         | "the path has to be relative to a folder that holds it, and can't leave that by .."
}

// The folders that lead to the file, outermost first. A `..` cancels the folder before it.
pub fn leading_to(path: Str) -> List<Text> {
  claim (fails Problem.absolute) == path.starts_with("/")

  // No name that's kept can lead out of the folder that it's put in.
  claim if succeeds {
    every name in result {
      name != "" and name != "." and name != ".." and not name.has('/')
    }
  }

  if path.starts_with("/") { fail Problem.absolute }
  (parent, some(_)) = path.cut_last('/') else return []
  names = steps(parent)
  if names.has("..") { fail Problem.outside }
  names
}

// Whether a link's path, followed from the folder of `file`, comes back to that file.
pub fn leads_back(link: Str, file: Str) -> Bool {
  (first, rest) = link.cut('/')
  is_relative = rest is none or not (first.is_empty() or first.has(':'))  // As in https://a.b/c.
  is_folder = link.cut_last('/').1 is some("" | "." | "..")
  is_relative and not is_folder and steps("{file}/../{link}") == steps(file)
}

// A path's names, with no detours. Any `..` that has nothing to cancel stays at the front.
fn steps(path: Str) -> List<Text> {
  claim every name in result { name != "" and name != "." and not name.has('/') }

  var names = List<Text>()
  for name in path.split('/') {
    match name {
      "" | "." => {}
      ".." if names.last() is some(last) and last != ".." => _ = names.pop()
      else => names.push(name)
    }
  }

  names
}

// Both paths are absolute, with their links resolved. A folder is within itself too.
pub fn is_within(inner: Str, outer: Str) -> Bool {
  "{inner}/".starts_with("{outer.trim_suffix("/")}/")
}
