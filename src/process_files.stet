// Looks at files as another process sees them.
//
// A path can't just be put after /proc/PID/cwd. A program with limits may not climb above such a
// link, and a link to an absolute path or to /proc/self would mean what it does to us. So a path is
// followed a name at a time.

import file_details
import io
import system
import unix { Metadata }
import ./records { Pid }

// Linux refuses a path that's longer, or that has more links.
const max_path_bytes = 4095
const max_links = 40

// The names that lead to a file from /proc, with no dots and no link but one of the kernel's.
type Route = List<Text>

// These lead straight to what a process has open, even if it's in a container or has been removed.
fn is_kernel_link(route: Route) -> Bool {
  from_thread = if route is [_, "task", ..] { route[2..] } else { route[..] }
  from_thread is [_, "cwd" | "root" | "exe"] | [_, "fd", _]
}

fn root_of(pid: Pid) -> Route { ["{pid}", "root"] }

// Returns the file that the process would open by this path.
pub fn find(pid: Pid, path: Str) -> Metadata? {
  if system.raw_name_bytes(path).size > max_path_bytes { return none }

  var links = 0
  look_up(try walk(pid, ["{pid}", "cwd"], path, edit links))
}

fn walk(pid: Pid, folder: Route, path: Str, edit links: Int) -> Route? {
  var route = if path.starts_with("/") { root_of(pid) } else { copy folder }
  for name in path.split('/') {
    if name is "" | "." | ".." {
      if look_up(route)?.kind != :folder { return none }
      if name == ".." { route = try parent_of(pid, route) }
      continue
    }

    entry = entry_in(pid, route, name)
    if is_kernel_link(entry) or (try look_up(entry, follow: false)).kind is not :link {
      route = entry
    } else {
      links += 1
      if links > max_links { return none }
      route = try walk(pid, route, try link_text(entry), edit links)
    }
  }

  route
}

// A process's folder is always reached from our own /proc, since a route can have only one link.
fn entry_in(pid: Pid, folder: Route, name: Str) -> Route {
  if name is "self" | "thread-self" and is_same_file(folder, root_of(pid) + ["proc"]) {
    return ["{pid}"]
  }

  if name.to_u64() is not none and is_same_file(folder, []) { [name] } else { folder + [name] }
}

fn parent_of(pid: Pid, folder: Route) -> Route? {
  if folder.size == 1 { return root_of(pid) + ["proc"] }

  var route = if is_kernel_link(folder) { try from_root(pid, folder) } else { copy folder }
  if route != root_of(pid) { _ = route.pop() }
  route
}

// The real path of a kernel link begins with that of the process's root, which may be a chroot's.
fn from_root(pid: Pid, link: Route) -> Route? {
  root = try real_path(root_of(pid))
  path = "{try real_path(link)}/"
  names = (try path.strip_prefix("{root.trim_suffix("/")}/")).split('/')
  root_of(pid) + names.filter(name => not name.is_empty()).map(name => copy name)
}

pub fn standard_input(pid: Pid) -> Metadata? { look_up(["{pid}", "fd", "0"]) }

// A regular file that a process has open. Its path is none if it has been removed.
pub data Descriptor { file: Metadata, path: Text?, can_read: Bool, can_write: Bool }

pub fn descriptors(pid: Pid) -> List<Descriptor> {
  numbers = io.list_names("/proc/{pid}/fd") catch _ { return [] }
  numbers.filter_map(number => {
    link: Route = ["{pid}", "fd", number]
    file = try look_up(link)
    if file.kind is not :file { return none }

    // The mode of the link says how its file was opened.
    mode = (try look_up(link, follow: false)).mode
    (can_read, can_write) = (mode & 0o400 != 0, mode & 0o200 != 0)
    Descriptor { file, path: real_path(link), can_read, can_write }
  })
}

pub fn file_name(path: Str) -> Str { path.cut_last('/').1 else path }

fn path_of(route: Route) -> Path { system.any_path("/proc/{route.join("/")}") }

// Most arguments aren't files at all, so no failure to look one up is worth reporting.
fn look_up(route: Route, follow: Bool = true) -> Metadata? {
  file_details.metadata(path_of(route), follow) catch _ { none }
}

fn link_text(link: Route) -> Text? {
  system.decode_file_name(file_details.link_target(path_of(link)) catch _ { return none })
}

// Stet won't give the text of a kernel link. This is the same, but none if the file was removed.
fn real_path(link: Route) -> Text? {
  io.real_path(path_of(link)) catch _ { none }
}

fn is_same_file(one: Route, other: Route) -> Bool {
  look_up(one) is some(first) and look_up(other) is some(second) and first.is_same_file(second)
}
