{
  "antennas": [
    {"name": "north", "command": "tmp/main emit --antenna 0 --channels 64 --first 1000 --ticks 10000"},
    {"name": "east", "command": "tmp/main emit --antenna 1 --channels 64 --first 3500 --ticks 7500"},
    {"name": "south", "command": "tmp/main emit --antenna 2 --channels 64 --first 1000 --ticks 9000 --drop 4000 2000"}
  ],
  "bands": [
    {"name": "low", "channels": 16, "command": "tmp/main check"},
    {"name": "high", "channels": 48, "command": "tmp/main check"}
  ]
}
