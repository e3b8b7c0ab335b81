stet 55

limits
  may read anything
  only folder may use files, system.any_path
