{
  "margin_seconds": 1,
  "timeout_seconds": 0.5,
  "blocks": [
    { "name": "north", "address": "127.0.0.1:7401", "lease_seconds": 3 },
    { "name": "east", "address": "127.0.0.1:7402", "lease_seconds": 2 },
    { "name": "south", "address": "127.0.0.1:7403", "lease_seconds": 4 }
  ]
}
