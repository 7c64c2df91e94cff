// A path names a container or an item among one person's things, as in "laptop/Acme/brief.docx".

const max_depth = 32

pub type EntryPath = Text
  where is_valid(it), "must have up to 1,024 bytes and 32 parts, none of them empty, . or .."

fn is_valid(path: Str) -> Bool {
  path.size <= 1_024
    and path.count("/") < max_depth
    and path.split('/').all(part => part != "" and part != "." and part != "..")
}

// Returns the container that this is directly in, or none if it's a top-level container.
pub fn parent(path: Str) -> Str? {
  claim every container: Text {
    path.starts_with(container + "/")
      == (result is some(around) and (around == container or around.starts_with(container + "/")))
  }

  (before, after) = path.cut_last('/')
  if after is none { none } else { before }
}

// Returns the path, and then each container around it.
pub fn at_and_around(path: Str) -> List<Str> {
  var found = List<Str>(), around = path
  loop {
    found.push(around)
    around = parent(around) else return found
  }
}

pub spec fn is_under(path: Str, containers: Set<EntryPath>) -> Bool {
  any container in containers { path.starts_with(container + "/") }
}

pub fn is_inside_any(path: Str, containers: Set<EntryPath>) -> Bool {
  claim result == is_under(path, containers)

  var around = path
  loop {
    invariant is_under(path, containers) == is_under(around, containers)

    around = parent(around) else return false
    if containers.has(around) { return true }
  }
}

pub fn top(path: Str) -> Str {
  claim every container: Text {
    (result == container)
      == (not container.has('/') and (path == container or path.starts_with(container + "/")))
  }

  path.cut('/').0
}

// What the paths of everything inside this container begin with.
pub fn inside(container: Str) -> Text { container + "/" }

expect parent("a/b/c") == "a/b" and parent("a") is none
expect at_and_around("a/b/c") == ["a/b/c", "a/b", "a"] and at_and_around("a") == ["a"]

expect is_inside_any("a/b/c", Set.of<EntryPath>(["a"]))
  and not is_inside_any("ab/c", Set.of<EntryPath>(["a", "ab/c"]))

expect top("a/b/c") == "a" and top("a") == "a"

expect is_valid("a/b.c")
  and not is_valid(each("", "/a", "a/", "a//b", "a/../b", "a/".repeat(32) + "a"))
