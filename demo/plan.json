{
  "pulse_ms": 20,
  "hold_ms": 500,
  "processes": [
    {
      "name": "arm",
      "start": "sense",
      "steps": [
        { "from": "sense", "to": "plan", "min_ms": 10, "max_ms": 300 },
        { "from": "plan", "to": "move", "min_ms": 10, "max_ms": 300 },
        { "from": "plan", "to": "sense", "min_ms": 0, "max_ms": 100 },
        { "from": "plan", "to": "retry", "min_ms": 10, "max_ms": 300, "max_turns": 3 },
        { "from": "retry", "to": "plan", "min_ms": 10, "max_ms": 300 },
        { "from": "move", "to": "sense", "min_ms": 10, "max_ms": 300 }
      ],
      "spans": [{ "from": "sense", "to": "sense", "min_ms": 10, "max_ms": 1000 }]
    },
    {
      "name": "vision",
      "start": "grab",
      "steps": [
        { "from": "grab", "to": "track", "min_ms": 20, "max_ms": 500 },
        { "from": "track", "to": "grab", "min_ms": 20, "max_ms": 500 }
      ]
    }
  ]
}
