start
██████████████  ██      ████████    ██████████████
██          ██    ████████    ██    ██          ██
██  ██████  ██  ██        ██        ██  ██████  ██
██  ██████  ██      ████      ████  ██  ██████  ██
██  ██████  ██    ██          ████  ██  ██████  ██
██          ██  ████    ██████  ██  ██          ██    Scan to pay
██████████████  ██  ██  ██  ██  ██  ██████████████    12.50 EUR
                      ██████                          card ############1111
██  ██      ████  ████  ████  ████    ██    ██  ██
    ██    ██  ██  ████          ██    ████  ████
██  ██    ████████████  ██████  ████████    ██  ██
██  ████      ██████████    ████████  ████    ██
██████  ██  ████████      ████    ██████████  ████
    ██  ████  ████████    ████    ██
████  ██    ████  ██  ██      ██          ████  ██
      ██      ██████      ██        ████
██████  ██████      ████████  ████████████    ████
                ██      ██      ██      ██  ████
██████████████  ████    ██████████  ██  ██  ██  ██
██          ██    ████████  ██████      ██
██  ██████  ██    ████    ████  ██████████    ██
██  ██████  ██    ██      ████  ██████████  ██
██  ██████  ██  ██    ██          ████████  ██████
██          ██    ████    ██  ██        ██
██████████████  ████  ██████  ████  ██  ██      ██
done
