// test/document_paths.py compares paths with Linux's answers, for a process whose root is ours.

import system { FakeDisk }

with Fs, Disk, FileInfo, FileControl = FakeDisk.new()

test "a path never leads out of the process's own root" {
  for (path, size) in [("/doc", 1), ("/jail/doc", 2), ("/jail/a/doc", 3), ("/jail/a/b/doc", 4)] {
    Fs.files[path] = List.filled(size, u8(0))
  }

  io.make_folders("/proc/7")
  file_details.make_symlink("/jail", "/proc/7/root")
  file_details.make_symlink("/jail/a/b", "/proc/7/cwd")
  file_details.make_symlink("/doc", "/jail/a/b/link")

  expect find(7, "doc")?.size == 4
  expect find(7, "../doc")?.size == 3
  expect find(7, each("/doc", "../../doc", "../../../doc", "/../doc", "link"))?.size == 2
  expect find(7, "/jail/doc") is none
}
