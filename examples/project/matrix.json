{
  "import": ["ci/systems.json", "ci/compilers.json"],
  "include": [
    {"os": "linux", "compiler": "clang", "sanitizer": "address"},
    {"os": "freebsd", "compiler": "clang"}
  ]
}
