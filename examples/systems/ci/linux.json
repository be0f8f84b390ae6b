{
  "import": ["unix.json"],
  "axes": {"os": ["linux"], "cc": ["gcc", "clang"]}
}
