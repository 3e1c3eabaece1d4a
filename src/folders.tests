expect join("/work", "api") == "/work/api"
expect join("/work", "/api") == "/api"
expect join(none, "api") == "api" and join("", "api") == "api"

test "dots and extra slashes are worked out by name" {
  expect resolve("/work/web/../api/./src//") == "/work/api/src"
  expect resolve("//work") == "/work"
  expect resolve("/work/../../..") == "/"
  expect resolve("/") == "/"
  expect resolve("/.git/.../a..") == "/.git/.../a.."
  expect resolve("work") is none and resolve("") is none
}

table Name | text: Str {
  empty    | ""
  dot      | "."
  up       | ".."
  hidden   | ".git"
  plain    | "app"
}

test "a path leads where its names would, one at a time" (names: List<Name>) {
  var path = "", reached = ""
  for name in names {
    path.add("/{name.text}")
    match name {
      :empty | :dot => {}
      :up => reached.truncate(reached.find_last('/') else 0)
      :hidden | :plain => reached.add("/{name.text}")
    }

    expect resolve(path) == if reached.is_empty() { "/" } else { reached }
  }
}
