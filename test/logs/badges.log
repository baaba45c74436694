[42m INFO [0m █▀▀▀▀▀█  ▀█▄▀ ▄███ ██▄ ██▄ █  █▀▀▀▀▀█
[42m INFO [0m █ ███ █ ▀██▄█ ▀▄▀ ▀▄▄  ▄█ █▀  █ ███ █
[42m INFO [0m █ ▀▀▀ █  ▄▀██▄ █▄▄ █▀▄▄█▀▄▀██ █ ▀▀▀ █
[42m INFO [0m ▀▀▀▀▀▀▀ █▄█ █▄▀▄█▄▀▄▀▄█▄█▄█▄█ ▀▀▀▀▀▀▀
[42m INFO [0m ▀██▄██▀██▄█  ██ ▄██  ██  ▀▄ █▀█▄ ▄▀ ▄
[42m INFO [0m █ ▀▄ ▄▀█▄ █  ▄▀▄██▀▄▄██▄▄▄█▄█ ▀▄▀█▀▄▀
[42m INFO [0m █▀█▀█ ▀▄▀ ▄▄█████▄▄  ██  ██▀█ ██ █  █
[42m INFO [0m ▄▀ ▄  ▀▀▀█ ▄▄█ ▄▀▄▀ █▄▀▄█▄▀▄▀▀▀▄▀▄▀▄█
[42m INFO [0m ▄▀██▄▀▀ █▄ ▄█   ▀▄▄▀▀██  ██ ▄███ █  █
[42m INFO [0m  ▀ ▀▄▄▀ ▄█ ▄█▄ ▄ ▄  ▀██▄▀▄█▄▄ █▀ █▀▄▀
[42m INFO [0m ▄██▀▀ ▀▀▄▄▄  ▀ ▀▀██  ▀█  ██▀████ █  █
[42m INFO [0m  ▀██▄▄▀█▄▀▀▄▀▄█▀ ▄▄▄ ▄█ ▀▄▀▄ ▀▄▄ ▄▀▄▀
[42m INFO [0m  █▀█ ▀▀█▀▄▄  █▄▄█▀█  ██  ██ ████ █  █
[42m INFO [0m ▀▄▀▀▀▀▀█▀█▀  ██▀█▄█▄▄█▄▄▄▄ ▄▀▀   ▄ ▄▀
[42m INFO [0m ▀ ▀ ▀ ▀▀██   █  ███  ▀█  ██▀█▀▀▀██  █
[42m INFO [0m █▀▀▀▀▀█ ██  ██▀▄ ▄▀▄▀▄▀▄ ▄ ▀█ ▀ ██▀▄▀
[42m INFO [0m █ ███ █ ▀▀   ▀  █▀█  ██  ██ ▀█▀▀██ ▄▄
[42m INFO [0m █ ▀▀▀ █ █▀▄▄ █▄  ▄▀▄█▄▄▄ █▄██ ▄▄█▄ █▀
[42m INFO [0m ▀▀▀▀▀▀▀ ▀   ▀▀  ▀    ▀▀  ▀▀▀▀   ▀▀ ▀▀
[42m INFO [0m next
[42m INFO [0m █▀▀▀▀▀█ ▄ █ ▀▄█▄▄▀▄▀▄█▀▀▀ ▀▄▀ █▀▀▀▀▀█
[42m INFO [0m █ ███ █ ▄▄▄ █▄ █ ▄█ █▀▀ ▀▄▄ ▀ █ ███ █
[42m INFO [0m waiting for the terminal
[42m INFO [0m █ ▀▀▀ █ ▄█ ▄▄▄▀▄█ ▄▀ ██▀█  ▄▄ █ ▀▀▀ █
[42m INFO [0m ▀▀▀▀▀▀▀ ▀▄█▄▀ █▄█ █ ▀▄█ ▀ █▄█ ▀▀▀▀▀▀▀
[42m INFO [0m █▀███ ▀▀▀█▄▀▄▀▄▀█▀▀▄▀▄▄▄▄██▀▄█ ▀ █ █ 
[42m INFO [0m ▀▀▀▀██▀█▀▄▄ ▄  █▄▀█ █▄▄   ▄█▄▄█  ▄  █
[42m INFO [0m ██ ▀▀█▀██▀  ▀▀▄▄▄  ▄▀▄▄▄▄▀▄ ▄▄▀▀▀▄▀▄▀
[42m INFO [0m    ▀▄ ▀▀█▄▀█▀ ▀█  █ ▄█  ▀  █ ██  █  ▀
[42m INFO [0m    ▄▀█▀ ▄▀▄▀▄ ▀▀   █ ▄▄▄▄▀▄▀█▀▀▀▀▄▀▄▀
[42m INFO [0m ▄▄▀   ▀  █▄ ▄▀ █▀ ▄▄ ▄▄ █ ▄██▄▀█▀▄  █
[42m INFO [0m ▄██▄  ▀█    ▀▀▄  ▀▀▄▀ ▄▄▄▀▄ ▄▀▀▀▀▄▀▄▀
[42m INFO [0m still waiting
[42m INFO [0m ▀▄▀▄ ▄▀▄▄ ██▀ ▄ ▀   ▀█▄▄█  █▀█  ▀█  █
[42m INFO [0m ▄█ ▀▀ ▀▀ ▄▀▀▄▀▄█▄█▀▄▀▄▄▄▄▀▄▀▄▀▀▀▀▄▀▄▀
[42m INFO [0m █ ▄▄▀▀▀▀█ ▀ ▄▀▀ ▄ ▀ █▄█   ▀█ █▄▄▀█▀ █
[42m INFO [0m ▀   ▀ ▀▀█▄█ ▀▀▄▀▄▀▀▄▀ ▄▄▄▀▄ █▀▀▀█▄▀▄▀
[42m INFO [0m █▀▀▀▀▀█ ▀ ▄█▀▀ █▀ █  █  ▄ ▀ █ ▀ █▄  ▀
[42m INFO [0m █ ███ █ █▀▀▀▄▄ ▀▄█▀▄▀▄▄▄▄▀▄▀▀▀███▄▀█▄
[42m INFO [0m █ ▀▀▀ █ █▄▄ ▄█▀▀▀ █ ▄██ ▄▀█▄▄▄  ▄█▀▀█
[42m INFO [0m ▀▀▀▀▀▀▀ ▀▀  ▀ ▀▀    ▀    ▀        ▀▀▀
