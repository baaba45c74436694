till 4: scan to pay
till 4: █████████████████████████████████████████████████
till 4: ██ ▄▄▄▄▄ █▄▀██ ▄▄█▄ ▀█   █ ▀█ ▀█▄▀▀ █▀ █ ▄▄▄▄▄ ██
till 4: ██ █   █ █▀▀███ ▄██ ▀▀▄▄▀▀ ▀▄▄ ▀ ▀▀███ █ █   █ ██
till 4: ██ █▄▄▄█ █▄▄▄▄ ▄▄▄▀▀ ▄ ▄▄▄ ▄▀▄ █▄▀▄█▀█▄█ █▄▄▄█ ██
till 4: ██▄▄▄▄▄▄▄█ ▀ █▄█▄█ ▀ ▀ █▄█ █ █ ▀▄ ▄█ ▀ █▄▄▄▄▄▄▄██
till 4: ██▄▄ ▄▄█▄ ▀▄▀  ██▀▄ █▀ ▄▄▄▄▄▄ █▄▄██▀█▀ █▄▄█ █▄▀██
till 4: ██ ▀▄ ▄▄▄▄▀█ ▄ ▄█▄▀ █ ▄██▄▀█ ▀ ▄▀  ▀▀▄▀ █▀▀ ▄█ ██
till 4: █████▀▄ ▄ █▄▄▄ ▄  ██▀▀▄▀█▀██▄█ █ ▀▄█▄▀▄▀▄█▀▄▀ ▄██
till 4: ███▀█▀██▀ ██▀█    █▀█▀█▀▀ ██▀█    █ █▀█▀▄▀ ██▀███
till 4: ██▄█▀█▀█▀▀▄   █▀█▀▄▀▀█▀█▀▀▄▄ ▄██▀▀▄█▀█▀▀▄█▀▄▄▄ ██
till 4: ██▄ ▄ ██▀▀▄▄▄ ▄▄▄▀▄ ▄ ██▀█▄█   ▄ █ ▀▄ ▄█▄▄█ ▀▄███
till 4: ██▀▄█  ▄▄▄  ▄█ █▀█  ▀▀ ▄▄▄ █▄▄▀▀ ▀▀▀█▀ ▄▄▄  ▀▀▀██
till 4: ███▀ ▀ █▄█ ▄▀ ▀█▀▄▀▄ ▄ █▄█ ██ ▄█ ▄▄▀██ █▄█  █▄ ██
till 4: ██▄██▄▄▄ ▄  █ ▄▄▀▄▄▄▀▄ ▄ ▄▄▄ █ ▀ █▄▀▄▀  ▄ ▄ ▄▄███
till 4: ███▀ █▄▀ █▄█▄█ █ ██▀▄▀▀█ █▄▀▄█▀█▄▀▄▀▄▀▀▄▄ ██▀▄███
till 4: ████▀▄█▄▀▀██▀█▀▄█ ██▀██  ███▀█▀▄ ███▀▄▀▄▄ ██▀▀▄██
till 4: ██▀▄█▄█▄  █▄▀▄  ▄▄ ▀█▄▀▄▀▄ ▄█ ▀ █  ▄█▄▄ ▄▀▄█ █▄██
till 4: ██▀▄▀▄█ ▀█▀  ▄▀ ▀▀██▀█▀▄▀█▀▄ ▀▀▄▀██ ▄▀█▄▄ ██ ▀▀██
till 4: ███▀▄▀▄█ ██▀▄▀▄█▄▀▄ ▄▀▄▄ ▀  ▄▀▄▀ ▀█▀ ▀▄ ▄█  ▀█▄██
till 4: ██▄ ▄▀ ▄▄▄ ▀█ █▀▄ ▄ ▄▀ ▄▄▄ ▀▀▄█▄ ▄█▄▀▄▀█▄█▄▄▄█▄██
till 4: ██▄▀▀█ ███  ▀▀▄▄█▀█ ▀█ █▄█ ▀ ▀▀█ ▀▄█ ▀▀█ ▄▄▄▄▄ ██
till 4: ██▀▄█▄ ▄▄▄ █▀▀ █▀█ █▄▀ ▄▄▄ █▄█▀▄█▄▀█▀█▀█ █   █ ██
till 4: ██▀▄▄█▀ █ █ ▄ ▀ ▄ █▄█ █▄▄ █▄▄▀█ █ █▄▄▀▀█ █▄▄▄█ ██
till 4: ████▄████▄▄██▄▄▄█▄███▄███▄███▄█▄█▄███▄██▄▄▄▄▄▄▄██
till 4: ▀▀▀▀▀▀▀▀▀▀▀▀▀▀▀▀▀▀▀▀▀▀▀▀▀▀▀▀▀▀▀▀▀▀▀▀▀▀▀▀▀▀▀▀▀▀▀▀▀
