stet 55

limits
  may read anything
  may edit anything
  only folder, contents, working_folder, destination, writing may use files.read, system.any_path
  only writing may use files except files.read
