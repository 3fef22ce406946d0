{
  "prompts": ["Answer? "],
  "save_command": "SAVE",
  "saved_message": "Saved.",
  "session_limit": "2m",
  "idle_limit": "45s",
  "warnings": ["30s", "10s"],
  "breaks": {"count": 1, "length": "5m"},
  "sections": [
    {"name": "Vocabulary", "heading": "PART 1: VOCABULARY", "limit": "1m",
     "move_on": {"line": "PASS", "at_most": 2}},
    {"name": "Grammar", "heading": "PART 2: GRAMMAR", "limit": "1m", "carry_cap": "20s",
     "move_on": {"line": "PASS", "at_most": 2}}
  ]
}
