Terminal ready
scan to pay                                                        ██████████████    ████        ████  ██████████████    ██          ██  ██  ██████████  ██  ██          ██    ██  ██████  ██  ██    ██  ██  ██    ██  ██████  ██    ██  ██████  ██  ██              ██  ██  ██████  ██    ██  ██████  ██        ██      ████  ██  ██████  ██    ██          ██    ████████    ██    ██          ██    ██████████████  ██  ██  ██  ██  ██  ██████████████                    ██████  ██  ██████                    ██          ██  ██                ████    ██████      ██        ██  ████    ██████    ████████████    ██      ██      ████    ██████  ████████    ██  ██  ████    ██████        ████████  ████      ████    ██  ████    ████        ██          ████      ██████████████      ██  ██        ██  ████        ██      ██  ████  ██    ██        ██████    ██████    ████  ██    ██  ████    ██  ██        ██      ██        ██  ██  ██  ██  ██    ██      ██████      ████        ██████████████████                    ██      ██████████      ██    ████    ██████████████    ██████        ██  ██  ██████  ██    ██          ██          ████    ██      ██    ██      ██  ██████  ██          ██  ██████████████  ████      ██  ██████  ██    ████      ██      ██████████  ██    ██  ██████  ██      ██████      ████  ██  ██    ██    ██          ██      ████    ██  ██              ██    ██████████████  ██  ██    ████████  ████████    ██                                                        waiting
approved
