// Why the masters couldn't be copied, apart from what can't be read.

pub type CopyError =
  | destination_exists(path: Text)
  // The folder that would hold the destination isn't there.
  | no_parent(path: Text)
  | inside_master(path: Text, master: Text)
  // The master's path has no last part to name its copy by, or that's `.` or `..`.
  | no_name(master: Text)
  | same_name(first_master: Text, second_master: Text)
  | broken_link(path: Text)
  // Following the link would never come to an end.
  | circular_link(path: Text)
  // It's a pipe, a socket or a device.
  | not_file_or_folder(path: Text)
  // The master's glyph files were added, removed or edited after they'd been compared. Or its path
  // is relative, and the working folder had changed by the time that it was listed.
  | changed(path: Text)
  | unwritable(path: Text, reason: Text)

pub CopyError is Shown {
  fn text(self) -> Text {
    match self {
      :destination_exists(path) => "{path}: the destination already exists"
      :no_parent(path) => "{path}: the folder that would hold the destination doesn't exist"
      :inside_master(path, master) => "{path}: the destination would be inside the master {master}"
      :no_name(master) => "{master}: the path doesn't end in a name for the master's copy"
      :same_name(first, second) => "{first} and {second} would have copies of the same name"
      :broken_link(path) => "{path}: the link is broken"
      :circular_link(path) => "{path}: the link leads round in a circle"
      :not_file_or_folder(path) => "{path}: it's neither a file nor a folder"
      :changed(path) => "{path}: it changed during the repair"
      :unwritable(path, reason) => "{path}: {reason}"
    }
  }
}
