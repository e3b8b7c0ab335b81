stet 55

limits
  may read anything
  may edit anything
  only folder, contents, working_folder, destination, watch, hidden_folder, writing may use files.read
  only folder, contents, working_folder, destination, watch, hidden_folder may use system.any_path
  only writing, hidden_folder may use files except files.read
  only writing may use hidden_folder.stet
