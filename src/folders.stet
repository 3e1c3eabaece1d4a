// Works out a folder's name without looking at the disk, so links aren't followed.

// Returns where the user is: the folder that --folder gives, or else $PWD. The bash hooks have a
// variable of their own, since they can't put a read-only $PWD right.
pub fn current(given: Str?) -> Text? {
  if given is some(path) { return without_final_slash(path) }
  (Env.get("__histkeep_folder") else Env.get("PWD")).map(path => without_final_slash(path))
}

// Returns the folder that --in names, or none if it has nowhere to start from. A relative path
// starts from --folder, and that in turn from $PWD.
pub fn absolute(path: Str, given: Str?) -> Text? {
  here = join(current(none), given else ".")
  resolve(join(here, path))
}

// Folders are compared as text, and tab completion adds a slash that $PWD doesn't have.
fn without_final_slash(path: Str) -> Text {
  if path == "/" { path } else { path.trim_suffix("/") }
}

// Returns the folder that `path` names for someone who is in `start`.
fn join(start: Str?, path: Str) -> Text {
  folder = start else return path
  if folder.is_empty() or path.starts_with("/") { path } else { "{folder}/{path}" }
}

// Works out `.`, `..` and extra slashes. Returns none for a relative path.
pub fn resolve(path: Str) -> Text? {
  if not path.starts_with("/") { return none }

  // A search comes here for every run, and nearly every folder has nothing to work out.
  if not (path.contains("//") or path.contains("/.") or path.ends_with("/")) { return path }

  var names = List<Str>()
  for name in path.split('/') {
    match name {
      "" | "." => {}
      ".." => _ = names.pop()
      else => names.push(name)
    }
  }

  "/" + names.join("/")
}
