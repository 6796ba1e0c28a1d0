// Keeps a run's files closed to the group, and to others, if they can't read its records.
import file_details
import io

pub type Mode = Int where 0 <= it <= 0o777

pub type Privacy { is_open_to_group: Bool, is_open_to_others: Bool }

// Returns the privacy that the mode of an open file of records asks for.
pub fn Privacy.of_file(file: io.File) -> Privacy {
  Privacy.of_records(file_details.metadata_of(file).mode)
}

fn Privacy.of_records(mode: Int) -> Privacy {
  Privacy { is_open_to_group: (mode & 0o040) != 0, is_open_to_others: (mode & 0o004) != 0 }
}

// Returns what a file of the run may keep of this mode.
pub fn Privacy.limit(self, mode: Mode) -> Mode {
  group = if @is_open_to_group { 0o070 } else { 0 }
  others = if @is_open_to_others { 0o007 } else { 0 }
  mode & (0o700 | group | others)
}

// Whoever can't read the records gets no access at all, and everyone else keeps what they had.
pub proof fn closes_just_to_outsiders(records: Mode, usual: Mode) {
  spec mode = Privacy.of_records(records).limit(usual)
  claim mode / 64 == usual / 64
  claim mode / 8 % 8 == if records / 8 % 8 >= 4 { usual / 8 % 8 } else { 0 }
  claim mode % 8 == if records % 8 >= 4 { usual % 8 } else { 0 }
}

// Closes the file `name`, if it's there and too open. A save keeps the mode of the file that it
// replaces, so this has to come first.
pub fn Privacy.close(self, folder: io.Folder, name: Str) {
  found = file_details.metadata_in(folder, name) else return
  mode = found.mode & 0o777
  if found.kind != :file or @limit(mode) == mode { return }

  // A closed copy takes its place, since another run may share the file by a hard link.
  draft_name = ".{name}.closing"
  folder.remove(draft_name)  // A crash may have left one.
  draft = folder.create_new(draft_name, replacing: none, mode: 0o600)
  folder.open(name).read_with(chunk => draft.add(chunk))

  // It gets the old group and owner as far as this user may give them, and without that group it
  // stays private. It gets no ACL, since setting one would open it for a moment.
  {
    file_details.set_metadata(draft, mode: @limit(mode), group: found.group)
    file_details.set_metadata(draft, user: found.user)
  } catch io.Error { reason: :denied, .. } {}

  folder.rename(draft_name, name)
}
