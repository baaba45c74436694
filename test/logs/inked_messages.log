█▀▀▀▀▀█ █▀▀█  █   █▀▀▀▀▀█
█ ███ █  ▀ ▄ ██▀█ █ ███ █
##[debug]ok
█ ▀▀▀ █ █▄▄▀▀▀█ ▄ █ ▀▀▀ █
▀▀▀▀▀▀▀ █▄▀▄▀ █ █ ▀▀▀▀▀▀▀
█▀▀▄ █▀ ▀▀ █ ▄▀▄█▀██▀▄ ██
▄▀█ ██▀▄ ▀█▀█  ▀ █▀▀▀█▀ ▀
 ███▄█▀ ▀███   ██▄█▄   ▄█
▀▀ █▄ ▀██ ██▄ █▀▀█ ▄▄█▀ ▀
▀▀  ▀ ▀ ▄▄▄▄▀▄ ▄█▀▀▀█  ▀▄
##[debug]ok
█▀▀▀▀▀█ ▄ ▀█  ▄▄█ ▀ █   ▀
█ ███ █  ▀ ██▄ █▀▀▀▀█ ▄▄ 
█ ▀▀▀ █ █▄██▄▀▄ ██▄██▀ ▀▀
▀▀▀▀▀▀▀ ▀▀▀ ▀ ▀ ▀▀   ▀  ▀
next
10:00:01 INFO █▀▀▀▀▀█ ▀▀▀▀█ ▀ ▄█▀▄▄ █▀▀▀▀▀█
10:00:01 INFO █ ███ █ ▄██▀▄▀▄▀ ▀█ █ █ ███ █
10:00:01 INFO █ ▀▀▀ █ █▀█▄███▀▀  ▄▄ █ ▀▀▀ █
10:00:01 INFO ▀▀▀▀▀▀▀ █ ▀▄█ █ █▄▀▄▀ ▀▀▀▀▀▀▀
10:00:01 INFO █▄ ▄█▄▀█▀ █ █▀▀▄ ▀▄▀█▀▀█▀█  █
10:00:01 INFO ▀▀ ▀█▄▀▄ ▄▄ ▄█▀███▄ ▄▀▀▀▀▄  ▀
10:00:01 INFO ▀▄▀█▄▄▀▄   ▀██▄▄▀█▄ █ █▄▄▀ ▄▄
10:00:01 INFO card ############1111
10:00:01 INFO ██▀▄▀▀▀  ▀▀▀▀ ▄█ █▀▄ ▀▄▄ █▀▄▀
10:00:01 INFO ▄▄▀▄▄ ▀▄ ▄▄██▀▀▄▀▀█▀█ ▄▄▄▄▄ ▄
10:00:01 INFO   █▄▀▀▀ █▄█▀▄█▀▀▀▄  ▀██▄▀  ▀▀
10:00:01 INFO ▀▀ ▀▀ ▀ █  ▀▄█▄█ █▀██▀▀▀██▄▄█
10:00:01 INFO █▀▀▀▀▀█ ▀█▀▀▀ ▄▀█▄ ██ ▀ █ ▀▄█
10:00:01 INFO █ ███ █ ▀██ ▀█▀▄▀▀█▀██▀▀█▄ ▀▄
10:00:01 INFO █ ▀▀▀ █  ▀▄▄▄ ▀█▄▄ █▄▀▀▄▄ ▀██
10:00:01 INFO ▀▀▀▀▀▀▀ ▀  ▀ ▀▀ ▀▀▀ ▀   ▀▀ ▀ 
next
10:00:01 INFO █▀▀▀▀▀█ █▀▀█  █   █▀▀▀▀▀█
10:00:01 INFO █ ███ █  ▀ ▄ ██▀█ █ ███ █
10:00:01 INFO █ ▀▀▀ █ █▄▄▀▀▀█ ▄ █ ▀▀▀ █
10:00:01 INFO ▀▀▀▀▀▀▀ █▄▀▄▀ █ █ ▀▀▀▀▀▀▀
10:00:01 INFO █▀▀▄ █▀ ▀▀ █ ▄▀▄█▀██▀▄ ██
 50%|█████     | 5/10
10:00:01 INFO ▄▀█ ██▀▄ ▀█▀█  ▀ █▀▀▀█▀ ▀
10:00:01 INFO  ███▄█▀ ▀███   ██▄█▄   ▄█
10:00:01 INFO ▀▀ █▄ ▀██ ██▄ █▀▀█ ▄▄█▀ ▀
10:00:01 INFO ▀▀  ▀ ▀ ▄▄▄▄▀▄ ▄█▀▀▀█  ▀▄
10:00:01 INFO █▀▀▀▀▀█ ▄ ▀█  ▄▄█ ▀ █   ▀
10:00:01 INFO █ ███ █  ▀ ██▄ █▀▀▀▀█ ▄▄ 
10:00:01 INFO █ ▀▀▀ █ █▄██▄▀▄ ██▄██▀ ▀▀
10:00:01 INFO ▀▀▀▀▀▀▀ ▀▀▀ ▀ ▀ ▀▀   ▀  ▀
