lines 2-22: version 6 (41x41), level M, mask 7, half blocks
payload (96 bytes): "0002010102135802pt5204541153039785303EUR54040.005910A \"B\"\x1b[2J\x0a6203***80100001a0001b630472DA7001x"
payment: invalid
  00 format: "01"
  01 use: "13"
  58 country: "pt"
  52 category: "5411"
  53 currency: "978"
  53 currency: "EUR"
  54 amount: "0.00"
  59 merchant: "A \"B\"\x1b[2J\x0a"
  62: "***"
  80.00: "a"
  80.00: "b"
  63 checksum: "72DA"
  70: "x"
  problem: no account field (02-51)
  problem: field 01 has a bad value
  problem: field 53 is repeated
  problem: field 54 has a bad value
  problem: field 58 has a bad value
  problem: field 60 is missing
  problem: field 62 has a bad value
  problem: field 63 isn't last
  problem: field 80 has a bad value
repaired: nothing
┌──────────────────────────────────────────────────────────────────────────────────────┐
│                                                                                      │
│  ██████████████    ██    ██          ████  ██  ████  ██████    ████  ██████████████  │
│  ██          ██    ██  ██  ██      ██    ██    ████    ████          ██          ██  │
│  ██  ██████  ██    ██  ██  ████  ████      ████████    ██████████    ██  ██████  ██  │
│  ██  ██████  ██      ██  ████████  ██  ██████████        ██████  ██  ██  ██████  ██  │
│  ██  ██████  ██      ████  ████  ██      ██    ████    ██    ██  ██  ██  ██████  ██  │
│  ██          ██  ██████        ████  ████  ████    ██████      ██    ██          ██  │
│  ██████████████  ██  ██  ██  ██  ██  ██  ██  ██  ██  ██  ██  ██  ██  ██████████████  │
│                      ██████    ██  ██      ██  ██        ████  ██                    │
│  ██    ██  ████  ██████████████      ████████████  ██        ██  ████  ██            │
│  ██  ██        ██████████████  ████████      ██    ████    ████            ██    ██  │
│  ██    ████  ██        ████      ██  ████  ████  ████    ██  ████      ██  ████      │
│        ██                  ████      ████  ██    ████  ████    ████  ██  ████████    │
│  ██  ██    ██████  ██    ██  ██  ██████  ██████    ████    ████      ████  ██    ██  │
│      ██  ██        ██  ██  ██  ████████  ████  ██  ████  ████████      ██      ██    │
│  ████████    ██  ████    ████      ██████    ████  ██    ██      ██  ██  ██████  ██  │
│    ██    ██    ████  ████████  ██  ████  ████  ██  ██  ██  ██    ████  ██████  ██    │
│        ██  ██████  ██    ████████  ████    ██        ██    ████████    ██            │
│  ████          ██████      ████  ██████  ████████  ████      ██████  ██    ████  ██  │
│  ██  ██    ██████  ██████    ██    ██    ██  ██  ██  ██          ██████          ██  │
│      ████        ████  ██      ████        ██  ██    ██  ████  ██      ██  ██    ██  │
│  ████    ██████  ██    ██  ████    ██    ██  ████  ████    ██  ████  ██        ████  │
│        ████      ████      ██  ██████      ████    ██████████        ████  ██    ██  │
│    ██  ██    ██    ██    ██  ██      ████  ██    ██████  ████████    ██      ██      │
│    ██  ██  ██    ██        ████  ██  ████  ██    ██████████    ██    ████    ████    │
│        ██  ████████    ████████    ████    ████    ████    ████      ██████      ██  │
│      ████      ██████    ████    ████████  ██    ██  ██  ████████      ██            │
│  ██  ██  ██████████████  ██████  ██████      ██████  ██      ██      ████        ██  │
│  ████████      ██  ██  ██  ████  ████  ██████  ██  ██      ██████  ██  ██  ██  ██    │
│        ██    ██      ████      ████    ██  ██    ██  ██  ██    ██      ██            │
│    ██    ████      ██  ██    ████      ████████  ██              ██  ██    ████████  │
│  ██  ██████  ██    ████  ██    ██    ██      ██████████    ████  ██  ████    ██  ██  │
│      ██        ██    ████    ████████      ████  ██        ██    ██  ████        ██  │
│  ██    ██  ████████████  ████████    ██  ██████    ██        ██  ██████████████  ██  │
│                  ████  ██████      ████      ██      ██    ████████      ████    ██  │
│  ██████████████    ██    ██          ██████████  ██████      ██████  ██  ████        │
│  ██          ██  ████████  ██  ████  ██████        ██████    ██  ██      ██████      │
│  ██  ██████  ██                ████  ██        ██    ██    ████  ██████████      ██  │
│  ██  ██████  ██  ██      ██  ██      ████  ████        ██  ████  ██████  ██    ██    │
│  ██  ██████  ██                    ████      ████████      ████    ██  ████  ██████  │
│  ██          ██        ████    ██      ██  ██  ██  ██  ████████  ████████  ██  ██    │
│  ██████████████  ██  ██████  ██      ████  ██            ██████████      ██    ██    │
│                                                                                      │
└──────────────────────────────────────────────────────────────────────────────────────┘
