// Reads the folders in a path, without looking at the disk.

pub table Problem | message: Str {
  absolute        | "the path has to be relative"
  outside         | "the path has to be relative to a folder that holds it, and can't leave that by .."
}

// The folders that lead to the file, outermost first. A `..` cancels the folder before it.
pub fn leading_to(path: Str) -> List<Text> {
  claim (fails Problem.absolute) == path.starts_with("/")

  // No name that's kept can lead out of the folder that it's put in.
  claim if succeeds {
    every name in result {
      name != "" and name != "." and name != ".." and not name.has('/')
    }
  }

  if path.starts_with("/") { fail Problem.absolute }
  (parent, some(_)) = path.cut_last('/') else return []

  var names = List<Text>()
  for name in parent.split('/') {
    match name {
      "" | "." => {}
      ".." => _ = names.pop() else fail Problem.outside
      else => names.push(name)
    }
  }

  names
}

// Both paths are absolute, with their links resolved. A folder is within itself too.
pub fn is_within(inner: Str, outer: Str) -> Bool {
  "{inner}/".starts_with("{outer.trim_suffix("/")}/")
}
