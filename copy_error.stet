// Why the masters couldn't be copied, apart from what can't be read.

pub type CopyError =
  | broken_link(path: Text)
  // Following the link would never come to an end.
  | circular_link(path: Text)
  // It's a pipe, a socket or a device.
  | not_file_or_folder(path: Text)

pub CopyError is Shown {
  fn text(self) -> Text {
    match self {
      :broken_link(path) => "{path}: the link is broken"
      :circular_link(path) => "{path}: the link leads round in a circle"
      :not_file_or_folder(path) => "{path}: it's neither a file nor a folder"
    }
  }
}
