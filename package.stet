stet 55

limits
  may read anything
  may edit anything
  only folder, contents, working_folder, destination, writing, hidden_folder may use files.read, system.any_path
  only writing, hidden_folder may use files except files.read
  only writing may use hidden_folder.stet
