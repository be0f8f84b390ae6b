{
  "include": [{"shell": "bash"}]
}
