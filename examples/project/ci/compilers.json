{
  "import": ["systems.json"],
  "axes": {"compiler": ["gcc", "clang"]},
  // Nobody ships this pair.
  "exclude": [{"os": "windows", "compiler": "gcc"}]
}
