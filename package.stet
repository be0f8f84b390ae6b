stet 55

limits
  may read anything
  only src/project may use files, grants.readable
  only matrix_merger may use system.any_path
