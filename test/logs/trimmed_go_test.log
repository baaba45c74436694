    pay_test.go:12: █▀▀▀▀▀█ █▀▀█  █   █▀▀▀▀▀█
        █ ███ █  ▀ ▄ ██▀█ █ ███ █
        █ ▀▀▀ █ █▄▄▀▀▀█ ▄ █ ▀▀▀ █
        ▀▀▀▀▀▀▀ █▄▀▄▀ █ █ ▀▀▀▀▀▀▀
        █▀▀▄ █▀ ▀▀ █ ▄▀▄█▀██▀▄ ██
        ▄▀█ ██▀▄ ▀█▀█  ▀ █▀▀▀█▀ ▀
         ███▄█▀ ▀███   ██▄█▄   ▄█
        ▀▀ █▄ ▀██ ██▄ █▀▀█ ▄▄█▀ ▀
        ▀▀  ▀ ▀ ▄▄▄▄▀▄ ▄█▀▀▀█  ▀▄
        █▀▀▀▀▀█ ▄ ▀█  ▄▄█ ▀ █   ▀
        █ ███ █  ▀ ██▄ █▀▀▀▀█ ▄▄
        █ ▀▀▀ █ █▄██▄▀▄ ██▄██▀ ▀▀
        ▀▀▀▀▀▀▀ ▀▀▀ ▀ ▀ ▀▀   ▀  ▀
