{"level":"info","msg":"sign in"}
{"level": "info", "msg": "                             \n  █▀▀▀▀▀█    █▀███  █▀▀▀▀▀█  \n  █ ███ █ ▀▄▀█▀ █▄█ █ ███ █  \n  █ ▀▀▀ █  ▀█▄▄▄██▄ █ ▀▀▀ █  \n  ▀▀▀▀▀▀▀ █ ▀▄▀▄█▄█ ▀▀▀▀▀▀▀  \n  █▀█ ██▀█▀▄   ▀▀▀███   ▀ ▄  \n  ▄▀   ▄▀ ▀▄█▄ █ ▄  ▀▄▀ ▀█▀  \n  ▀  ▀▄█▀▄▄ █ ██  █▀█▀ █ ▀█  \n  ▀▄▄▄▄▄▀ ▄▄  ▄██▄▀  ▀▄ ▀█▀  \n  ▀  ▀▀▀▀▀█▀▀▀▀▀ ▀█▀▀▀██ ▄▄  \n  █▀▀▀▀▀█ █ █  █▄▀█ ▀ ██ ██  \n  █ ███ █ ▀▄  █▀  ▀█▀███▄▀   \n  █ ▀▀▀ █ ██▄ ▄▄▄██ ▄ █▄ ▄▀  \n  ▀▀▀▀▀▀▀ ▀ ▀▀▀▀▀▀▀  ▀   ▀▀  \n                             "}
{"level": "info", "msg": "█████████████████████████████████████████████████████\n██ ▄▄▄▄▄ █▄▄ █ ▄▄▀▀█ ▄▀ ▀▀█▄▄ ▄▄██ ▄ ▀ ▀▀▀ █ ▄▄▄▄▄ ██\n██ █   █ █▀   █ ▄█ █▄ █ ▀▀▄ ▄▀▀█ ▀▄ ▀████ ▄█ █   █ ██\n██ █▄▄▄█ █ ██    ▀ ▀ ▄ █ ▄▄▄ ▀▄▄▄█▄▀▀█ █▀███ █▄▄▄█ ██\n██▄▄▄▄▄▄▄█ █▄▀ ▀▄▀▄▀ █▄█ █▄█ ▀▄█▄▀ ▀ █ ▀▄▀ █▄▄▄▄▄▄▄██\n██ ██▀ ▀▄  ▄████▄▄▄  ▀▀ ▄▄ ▄ █▀▄   ▄▄▀    █▄   ▄██ ██\n██▀ ██▄▀▄▀▀▄▀▄▄▄█▄ ▀█▀█▀ █▀   ▄▀▄█ ▀▀█▀   ▀▀▄ ▀  ████\n██▀▄ ▀ ▄▄▀▀ ▀██ ▄ █▄ ▄▄ ▄█  ▀ █  █▄  █▄█▀▀▄▄ █▄▄▄ ▄██\n██▀▄█▄█▄▄█▀▄▀ ▄▀ ▀▄▀ ▀  ▀▄▀▄▄▄ ▄▄▀█▄ ▄▀▄  ▄▀▄▀▀▀▀ ███\n██ ▀█▄▄█▄▄█▄█▀▄▀▄  ▄ ▄ ▄▄▀  ▀█ ▄▄▄██ █ ▄▀▄▄█▀  ▄▄▀▄██\n████▀  ▄▄▄▄   ▄  ▀▄ ██▄▄ ▀▀ ▄▄██▀▄▄▀▀▄▀██  █▄ ▀   ▀██\n██  ▄▄▄█▄█ ▀▄███ ▀▀ ▄▀▀█▄▀  ▀▀█▄ ▀ ██▀ ▀ ▄▄█     ▀▄██\n██ ▄▀█ ▄▄▄ █ █ ▄▄▀▀ ▀▀█  ▄▄▄ █▄▄▄▀▀▀▀▄▀ ▄  ▄▄▄ ▀ ▄███\n██ ▀█▄ █▄█ █▀▀▀█ ▀██▀▀▀█ █▄█ ▀██ ▄▄██▀ ▀ █ █▄█ ▄ ▀███\n███ █ ▄ ▄▄▄█▄██▄█▀█▀ ██▀▄▄▄   ▄█ ▄▀▀▀▄▀▄▄█   ▄▄█  ███\n██▄▄▀▀ ▄▄  ▀█▄▀██▄  ▄  ██▄▀  ▄█  █ ▄ █▄  ███ ▀▀ █▀▄██\n███ █ █▀▄▄ ▀▄ █  ▄▄▄▄▄█▀▄ █▄▀▄█▄▄▄▀▄▀█▀▄ ▄▄▄▀▄█ ▀ ▀██\n██▀▀ ▄▄▄▄▄█ ▄▀ ▄▀ █▄ █ ▄█▄▀█ ▀▄▄▄ ▀▄▀▀   ▀▄█ █▀▄▄ ▄██\n██▄██ ▀▀▄███  ▄▀ █▀▄█  ▀▄ █▀▀▀▄▄▀█   ▄▀▄▄▄▀▄▀ █  ▄███\n██  ▀  ▀▄▀▀██▀▄██▀▀▀██ █▀▄▀▄ ▄█▀▀▄▄███  ▀▀█  ▀▀▄▄▀▄██\n███ ▀▀█▄▄▄██ ▄▀  ▄█▄▄██▀█ █▀▀█▄ ▄  ▀▀▄▀ ▄▄▀▄▀██  ▄███\n██▄▄▄███▄▄▀▀▀█ █▄██▄ ▀▀▀ ▄▄▄ ▀██ ▄ ▄▄▀   ▀ ▄▄▄  ▄ ▄██\n██ ▄▄▄▄▄ █▄██▀▀ ▄▀ █▄▄▀  █▄█ █▄█▄▀ ▀▀▄▀ ▄  █▄█ ▄ ▄███\n██ █   █ █▄ ▄█ █▀  ▀▀▄  ▄▄▄   █  ▄  ▄█▄ ▀▀ ▄ ▄▄▀▄▀ ██\n██ █▄▄▄█ ███ ▀▄▀  ▀▄▄██▀▄▀█▄▄▀▄▄▄█▀ █▄▀▄▄  ▄██▀   ▄██\n██▄▄▄▄▄▄▄█▄▄▄▄▄▄█▄▄██▄▄▄█▄███▄▄████▄▄█▄▄▄██▄▄▄▄▄▄▄▄██\n▀▀▀▀▀▀▀▀▀▀▀▀▀▀▀▀▀▀▀▀▀▀▀▀▀▀▀▀▀▀▀▀▀▀▀▀▀▀▀▀▀▀▀▀▀▀▀▀▀▀▀▀▀"}
