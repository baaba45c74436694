lines 2-62: not decoded: unsupported size: version 26 (121x121); versions 1 to 25 are read

lines 66-94: version 10 (57x57), level H, mask 5, half blocks
payload (36 bytes): "INVOICE 20270108000123 for Test Shop"
repaired: nothing
┌──────────────────────────────────────────────────────────────────────────────────────────────────────────────────────┐
│                                                                                                                      │
│  ██████████████  ██████  ██  ██            ████████      ████              ████  ██    ██████████    ██████████████  │
│  ██          ██    ████  ████████████████████  ██  ██    ██    ██  ████    ██      ██████████  ██    ██          ██  │
│  ██  ██████  ██  ████  ██  ██    ████  ██  ████████    ██      ██    ████  ██████    ████  ██████    ██  ██████  ██  │
│  ██  ██████  ██    ████  ██  ████  ██    ████  ██████  ██  ████  ████  ██      ██  ████████    ██    ██  ██████  ██  │
│  ██  ██████  ██  ████  ████  ████████    ██████      ██████████████  ████  ████████  ████  ██  ██    ██  ██████  ██  │
│  ██          ██      ████      ████          ████    ██      ████              ██████████  ████      ██          ██  │
│  ██████████████  ██  ██  ██  ██  ██  ██  ██  ██  ██  ██  ██  ██  ██  ██  ██  ██  ██  ██  ██  ██  ██  ██████████████  │
│                  ████  ██    ██  ██  ██  ██████████  ██      ██  ████    ████████  ██            ██                  │
│            ████        ██████    ██████      ██      ██████████    ████████  ████      ████      ██  ██  ██  ██  ██  │
│    ██  ████    ████        ██              ██  ██    ████  ██    ██  ████  ██  ██████        ████      ██████  ████  │
│    ██████    ██████    ██  ████████  ████              ████  ██  ██  ██        ██    ██████        ██  ████          │
│      ██████    ██      ██████  ████████  ██  ██  ██████    ████  ██████              ██    ██  ██      ██████  ██    │
│        ██  ████      ████████████      ████      ██              ████  ██  ██        ██    ████  ██  ████  ████████  │
│    ██  ██          ██  ████  ██  ████    ██  ████  ██  ████        ██████  ██    ██  ██  ██      ██    ██    ██      │
│      ██    ██████  ██  ██      ██████      ██████    ██████        ██      ██    ████████████████████      ████      │
│  ██  ████        ████████        ██  ██      ██      ████  ████  ██  ██  ██    ██████  ████      ████    ██  ██  ██  │
│    ██    ██  ██    ██        ██████  ████    ████████          ██████  ████  ██  ██        ██    ██  ██  ██████████  │
│    ██          ██  ██      ██    ██  ████    ████  ████  ██  ██████    ██          ██  ██      ██  ████  ████        │
│  ████    ██  ██    ██████  ██████    ████  ██      ██  ████          ████    ██  ██████████  ████  ████    ██  ████  │
│  ██  ████████  ██    ██      ██    ████  ██        ██    ██████      ██████          ██    ██████          ██        │
│      ██████  ██  ██    ██    ██    ██  ████  ██████            ██████  ██  ██  ██  ██████████████████    ██  ██      │
│    ████████    ██    ████  ████████    ████        ████  ██  ████  ██  ██    ██  ██  ██    ██    ██  ██    ██    ██  │
│  ██  ██      ██████  ██  ██████  ████      ██    ██  ████████  ████  ████████  ██  ██████████  ██████    ██          │
│    ██  ██████    ██      ██  ██  ██        ██    ██    ████    ████    ██████████    ████        ████████  ██  ██    │
│    ██  ██████████    ████        ████    ██    ████  ██  ██  ██    ████  ████  ████  ██████  ████████  ████████████  │
│      ██  ████  ██    ██    ████    ██  ██████████  ██    ██  ██████        ██████    ████          ██████  ██  ██    │
│  ████    ████████████  ████  ████  ██████        ██  ██████████  ██    ████    ██  ████          ██████████████      │
│  ████    ██      ██      ██████  ██████████████    ████      ██    ██  ██    ██████████  ████    ██      ██  ██████  │
│  ██████████  ██  ██    ████████    ██    ██    ████████  ██  ██  ████  ██  ██  ██  ██  ████████████  ██  ██  ██      │
│  ██  ██████      ██      ████  ██      ██  ██        ██      ██  ██      ██    ██        ██████████      ██  ████    │
│  ██      ██████████████    ████    ██  ██    ██████  ██████████  ████  ████  ████████      ████  ██████████    ████  │
│  ██  ██████      ██  ████    ██  ██    ██    ██  ██  ██        ████████  ██████    ██  ██      ████            ██    │
│  ██  ██    ██████  ██  ██████████  ██    ██  ████    ██████    ██████    ██  ██  ████████              ██    ██      │
│      ██          ██  ██  ████          ████████    ██      ██  ██    ██  ████        ██████  ██    ██████    ██  ██  │
│  ██████  ██████    ██  ██                ██████    ██  ██        ████████        ██  ██  ██      ██    ████  ██████  │
│  ████  ██  ██  ██    ████  ████████    ██      ██    ██  ████████  ██    ██    ██  ██    ██████    ██  ████  ██  ██  │
│  ██    ██  ████    ████  ██████        ██      ██████  ██████          ████  ████████    ████    ██████  ██████      │
│  ██      ████    ██    ██  ████        ████  ██  ██  ██  ████████    ██  ██    ██  ██      ██████  ██      ██  ██    │
│  ██████  ████████    ██  ██    ████████  ██  ██████  ████    ████      ██  ██  ██    ████████  ████                  │
│      ████  ██  ██  ████          ██    ██  ████  ████  ████    ██████████    ██  ██  ████████      ████  ████  ████  │
│      ████    ██████  ████        ██████  ██  ██    ██████  ████  ██    ██████    ██████    ████████    ██    ██      │
│          ██      ████  ██  ████  ██    ████████  ████  ██    ██████              ██  ████  ██████  ████████  ██      │
│  ██        ████  ██  ██████████  ████  ██████  ██      ████    ██  ██  ████  ██      ██████████      ████    ██      │
│        ██      ████  ██████████  ██████████      ██    ████            ██  ██████  ██  ██        ██  ██████  ██  ██  │
│      ██  ██  ██  ██████████    ██████    ██  ██  ██  ██  ██  ██      ██  ██  ████          ██        ██    ████████  │
│        ██  ██          ██  ██    ████████      ████████  ██  ██      ██  ████  ██████  ████  ██  ████    ████  ████  │
│  ██  ██    ██████  ████  ██              ████  ████  ██████    ██  ██          ██    ██          ████████      ████  │
│  ██████████          ██    ██  ████    ████  ██████    ██  ████████  ████  ██████    ██    ██      ██    ████  ████  │
│              ██  ████          ██    ████    ████████████████████        ████  ████  ██      ██  ████████████████    │
│                  ██        ██      ██        ██████████      ████████      ████      ██  ██      ██      ██  ██      │
│  ██████████████    ██  ██              ██  ██  ████  ██  ██  ██████████  ██    ████████████    ████  ██  ██████      │
│  ██          ██  ██████    ██████              ████████      ████        ██  ██  ████  ████  ██████      ██  ██████  │
│  ██  ██████  ██    ████  ██████    ██          ████  ██████████  ████          ████            ████████████████████  │
│  ██  ██████  ██      ██  ████  ████████      ██    ██  ████████████    ████  ██  ████  ██      ████████      ██      │
│  ██  ██████  ██    ████  ██  ████  ████  ████████      ████████    ██  ██  ██  ████████████  ████████        ██████  │
│  ██          ██        ██        ██    ████  ██  ██  ██  ████    ██  ██████████    ██      ████████████  ██  ██  ██  │
│  ██████████████      ████████  ██████  ██        ██  ██        ██    ██  ██      ██    ████████  ██        ████      │
│                                                                                                                      │
└──────────────────────────────────────────────────────────────────────────────────────────────────────────────────────┘
