{
  "rooms": [
    {"name": "paintings", "low": 40, "high": 60, "call": ["di", "ann"]},
    {"name": "paper", "low": 45, "high": 55, "call": ["ann", "bo", "cy"]}
  ],
  "poll_seconds": 0.5,
  "acknowledge_seconds": 3
}
