{
  "import": ["unix.json"],
  "axes": {"os": ["mac"], "cc": ["clang"]}
}
