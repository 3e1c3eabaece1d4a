// Works out a folder's name without looking at the disk, so links aren't followed.

// Returns the folder that `path` names for someone who is in `start`.
pub fn join(start: Str?, path: Str) -> Text {
  folder = start else return path
  if folder.is_empty() or path.starts_with("/") { path } else { "{folder}/{path}" }
}

// Works out `.`, `..` and extra slashes. Returns none for a relative path.
pub fn resolve(path: Str) -> Text? {
  if not path.starts_with("/") { return none }

  // A search comes here for every run, and nearly every folder has nothing to work out.
  if not (path.contains("//") or path.contains("/.") or path.ends_with("/")) { return path }

  var names = List<Str>()
  for name in path.split('/') {
    match name {
      "" | "." => {}
      ".." => _ = names.pop()
      else => names.push(name)
    }
  }

  "/" + names.join("/")
}
