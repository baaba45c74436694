09:14:02 till-7 | showing the code for order 1041
09:14:02 till-7 | █▀▀▀▀▀▀▀██▀█▀▀█▀▀▀▀▀▀▀█
09:14:02 till-7 | █ █▀▀▀█ █▄▄▀▄▀█ █▀▀▀█ █
09:14:02 till-7 | █ █   █ ██▄█▄▄█ █   █ █
09:14:02 till-7 | █ ▀▀▀▀▀ █▀█ █ █ ▀▀▀▀▀ █
09:14:02 till-7 | █▀█▀▀█▀▀▀███▄▄▀▀██▀█▀▀█
09:14:02 till-7 | █ ▄▄█▀██▄█ok▀▀█▀  ▀█ ▄█
09:14:02 till-7 | █▄█ ▄█ ▄█▀▀▄▀  ▀ ▄██▀ █
09:14:02 till-7 | █▄ █▄██▄▀ ▄ ▄▀█▀▀▀▀▀▀▀█
09:14:02 till-7 | █▀▄▄▄█ ▀▀▀██▀██ █▀▀▀█ █
09:14:02 till-7 | █ ▄▀█ ▀▄  ▄█▀▄█ █   █ █
09:14:02 till-7 | ██▀█▄▄▄█ █▄ █ █ ▀▀▀▀▀ █
09:14:02 till-7 | ▀▀▀▀▀▀▀▀▀▀▀▀▀▀▀▀▀▀▀▀▀▀▀
09:14:09 till-7 | paid
