// Works out where a path would lead once its missing folders were made. The system can't say that.

const max_links = 40  // Linux follows no more than this in one path.

// `path` and the result are absolute, and so is what `target_of` is asked about. That returns none
// for anything but a symbolic link. Links that form a loop lead nowhere.
pub fn resolve(path: Str, target_of: fn(Str) -> Text?) -> Text? {
  var resolved = List<Text>(), pending = last_name_first(path), link_count = 0
  while pending.pop() is some(name) {
    if name == ".." { _ = resolved.pop() }
    if name is "" | "." | ".." { continue }

    resolved.push(name)
    target = target_of("/" + resolved.join("/")) else continue
    link_count += 1
    if link_count > max_links { return none }
    if target.starts_with("/") { resolved.clear() } else { _ = resolved.pop() }
    pending.append(last_name_first(target))
  }

  "/" + resolved.join("/")
}

fn last_name_first(path: Str) -> List<Text> { path.split('/').map(name => copy name).reversed() }
