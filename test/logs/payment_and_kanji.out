lines 2-18: version 4 (33x33), level L, mask 0, half blocks
payload (66 bytes): "000201021640001234567890125204541153039785402.55802PT5909Test Shop"
payment: invalid
  00 format: "01"
  02: "4000123456789012"
  52 category: "5411"
  53 currency: "978"
  54 amount: ".5"
  58 country: "PT"
  59 merchant: "Test Shop"
  problem: field 60 is missing
  problem: field 63 is missing
repaired: nothing
┌──────────────────────────────────────────────────────────────────────┐
│                                                                      │
│  ██████████████      ██        ██      ████    ████  ██████████████  │
│  ██          ██    ██          ██████  ██      ████  ██          ██  │
│  ██  ██████  ██  ██    ██            ██      ██      ██  ██████  ██  │
│  ██  ██████  ██    ██    ██  ████      ████    ████  ██  ██████  ██  │
│  ██  ██████  ██    ██    ██    ██      ████    ████  ██  ██████  ██  │
│  ██          ██      ████████████      ██████  ██    ██          ██  │
│  ██████████████  ██  ██  ██  ██  ██  ██  ██  ██  ██  ██████████████  │
│                  ██    ██  ██  ██████  ██████                        │
│  ██████  ██████████      ██████    ████    ████    ████      ██      │
│      ████  ██  ██  ██  ██████  ████        ████      ████  ██    ██  │
│  ██      ██  ██      ██████  ██    ██    ██          ██████  ██  ██  │
│    ██  ████        ████  ████  ██  ██  ██  ██  ██  ██████  ██  ████  │
│  ██    ██████████    ████      ██  ██████  ████      ████  ██    ██  │
│  ██      ██    ██    ████  ████    ████    ████      ████  ██    ██  │
│  ██          ████          ████  ██              ██  ██  ██████  ██  │
│  ██                  ████  ██████  ████  ████████    ████  ██  ██    │
│    ████████  ██    ████  ████      ████    ████      ████  ██    ██  │
│  ██  ██  ██          ██████        ████    ████      ████  ██    ██  │
│  ██████████  ██    ██  ████  ██                    ████  ██  ██  ██  │
│        ██████        ██  ████  ██  ██████  ██  ██  ██  ██  ██  ██    │
│        ██    ██      ████  ██  ██  ██████  ██████    ████  ██    ██  │
│      ██          ██  ████            ██    ████      ████  ██    ██  │
│  ██    ████  ████  ██      ██        ██      ██  ██████  ██      ██  │
│    ██████  ██    ████  ██  ██████████      ██████      ██  ██  ██    │
│  ██      ██  ██  ██      ████      ████    ██████████████████    ██  │
│                  ██  ██████████    ████    ████  ██      ████    ██  │
│  ██████████████  ██  ██████  ██  ██  ██  ██  ██████  ██  ██████  ██  │
│  ██          ██  ██████  ████  ██████  ██  ████████      ████  ████  │
│  ██  ██████  ██  ██    ██    ██    ████    ████  ████████████    ██  │
│  ██  ██████  ██    ██████      ████████    ████  ████    ██    ██    │
│  ██  ██████  ██  ██████    ██    ██████        ██████    ██    ████  │
│  ██          ██  ████  ██      ██  ██      ████  ██    ██  ██  ██    │
│  ██████████████  ████    ██                ████  ██    ██████  ████  │
│                                                                      │
└──────────────────────────────────────────────────────────────────────┘

lines 22-32: not decoded: unsupported encoding: Kanji
