{
  "variants": ["ci/linux.json", "ci/mac.json", "ci/win.json"],
  "axes": {"build": ["debug", "release"]},
  "include": [{"timeout": 30}]
}
