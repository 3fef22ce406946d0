{
  "prompts": ["Answer? "],
  "save_command": "SAVE",
  "session_limit": "2m",
  "idle_limit": "45s"
}
