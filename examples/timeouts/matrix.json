{
  "axes": {"os": ["linux", "windows"]},
  "include": [{"os": "windows", "timeout": 90}, {"os": "freebsd"}],
  "defaults": {"timeout": 30}
}
