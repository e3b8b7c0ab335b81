stet 55

limits
  may read anything
  only folder, contents, destination may use files, system.any_path
