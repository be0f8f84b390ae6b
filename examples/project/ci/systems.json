{
  "axes": {"os": ["linux", "windows"]},
  "include": [{"os": "windows", "shell": "powershell"}]
}
