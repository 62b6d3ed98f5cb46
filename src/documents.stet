// Finds the document that a converter is working on.

import system { FileTime }
import unix { Metadata }
import ./process_files { Descriptor, file_name }
import ./records { Pid }

// A start time is rounded down to a tick, so a file from just before it can seem to be later.
const start_error = 20ms

// Why a file might be the document.
type Clue =
  | path            // An argument leads to it.
  | name            // It's open to be read, and an argument ends in its name.
  | standard_input  // It's on descriptor 0.

// How the converter has a file open.
type Access =
  | reading  // Some descriptor can read it, and none can write it.
  | writing  // Some descriptor can only write it.
  | unclear  // It isn't open, or is open for both at once.

// The rule for which files may be the document. The first row that matches decides.
table may_be_document(clue: Clue, access: Access, is_new: Bool) -> Bool {
  // A named file that it's only reading counts wherever it is, and whenever it was written.
  :path or :name | :reading | _     => true
  :name          | _        | _     => false

  // These are outputs. Times alone can't tell one that was created at the very start from a
  // document that was saved just before, but it's usually open to be written, or else still empty.
  _              | :writing | _     => false
  _              | _        | true  => false

  // Any other was there before the converter started.
  _              | _        | false => true
}

// Returns the size of the largest document that the arguments name, or else of the one on standard
// input.
pub fn input_size(pid: Pid, arguments: [Text], started: Moment) -> Size? {
  paths = arguments.filter_map(argument => path_in(argument))
  names = Set.of(paths.map(path => copy file_name(path)))

  // In this order, a document is found even if the converter opens it and moves meanwhile.
  by_path = paths.filter_map(path => process_files.find(pid, path))
  open = process_files.descriptors(pid)
  by_name =
    open.filter(each => each.can_read and each.path is some(path) and names.has(file_name(path)))

  sizes = by_path.filter_map(file => document_size(file, :path, open, started))
    + by_name.filter_map(each => document_size(each.file, :name, open, started))
  if sizes.max() is some(size) { return size }

  document_size(try process_files.standard_input(pid), :standard_input, open, started)
}

// An argument is a path, or has one as -OPTION=PATH.
fn path_in(argument: Str) -> Str? {
  if argument.starts_with("-") { argument.cut('=').1 } else { argument }
}

// Returns none if this file can't be the document.
fn document_size(file: Metadata, clue: Clue, open: [Descriptor], started: Moment) -> Size? {
  if file.kind is not :file or file.size == 0 { return none }

  is_new = is_written_since(file, started)
  if may_be_document(clue, access_to(file, open), is_new) { Size.of(file.size) } else { none }
}

fn access_to(file: Metadata, open: [Descriptor]) -> Access {
  var can_read = false, can_write = false
  for each in open {
    if not each.file.is_same_file(file) { continue }
    if each.can_write and not each.can_read { return :writing }
    can_read = can_read or each.can_read
    can_write = can_write or each.can_write
  }

  if can_read and not can_write { :reading } else { :unclear }
}

// Both times have to say so, since a client's document may be dated in the future, and renaming a
// file updates `changed`.
fn is_written_since(file: Metadata, started: Moment) -> Bool {
  min(file.modified, file.changed) > FileTime.of(started + start_error)
}
