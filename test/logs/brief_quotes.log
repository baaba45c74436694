start
█████████████████████████████████
██ ▄▄▄▄▄ █▄▄▄▄ █▄█▀ ▄▀▀█ ▄▄▄▄▄ ██
██ █   █ █▀  ▄▀▄▀▄█▄ █ █ █   █ ██
██ █▄▄▄█ █ ▄ ▀   ▄▄██▀▀█ █▄▄▄█ ██
██▄▄▄▄▄▄▄█ █▄▀ █ █ ▀▄▀▄█▄▄▄▄▄▄▄██
██ ▀█▀ ▀▄ ▄█ █ ▄▄▀█▄▀▄ ▄▄ ▄ ██ ██
██▄▄█▄ ▀▄▀█▀▀█▀ ▄   ▀█▀▄▄▄▄▀██▄██
██▄▀▄ ▀▀▄▀███▄  ▀▀▄ ▀█ █ ▀▀▄█▀▀██
██  ▄▀▄▄▄██▄▄▄▄█▀ █ ▄▀█▄▀▀█ ▄▀▄██
██▀▀▄▀▀█▄▀█▀▀  ▄▄▀▄▄ ▄ █▀▀▀▀▀█ ██
████ ▀▄▄▄█ ▀ ▄▀ ▄▄▄▀██▄  ▀▄██▄▄██
██▄▄█▄▄█▄█ ██▄▀ ▀ █ ▄  ▄▄▄  ▀▀ ██
██ ▄▄▄▄▄ █▄ ▄▄▄█▀▄ ▀█  █▄█ █▄▀ ██
██ █   █ █▄  █▄ ▄▀▄▄ ▄  ▄▄ ▀█▄▀██
██ █▄▄▄█ ██▄▀▀▀█▄ ▀▀█ ▀▄▄▀▀██  ██
██▄▄▄▄▄▄▄█▄██▄█▄▄█▄▄▄█▄███▄▄█▄███
▀▀▀▀▀▀▀▀▀▀▀▀▀▀▀▀▀▀▀▀▀▀▀▀▀▀▀▀▀▀▀▀▀
