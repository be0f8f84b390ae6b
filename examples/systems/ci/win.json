{
  "axes": {"os": ["windows"], "toolset": ["v142", "v143"]},
  "exclude": [{"build": "debug", "toolset": "v142"}],
  "include": [{"shell": "pwsh", "timeout": 60}]
}
