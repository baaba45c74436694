10:00:01 INFO scan this
10:00:01 INFO █▀▀▀▀▀█ ▀ ██▀ █▀▀▀▀▀█
10:00:01 INFO █ ███ █ ██ ▀▄ █ ███ █
10:00:01 INFO █ ▀▀▀ █ ▀▄▄█▄ █ ▀▀▀ █
10:00:01 INFO ▀▀▀▀▀▀▀ ▀ ▀▄█ ▀▀▀▀▀▀▀
10:00:01 INFO ▀▀▀█  ▀▄▀█████▄ ▀██▄█
10:00:01 INFO ▀ ▀ ▄▀▀▄▀▀▀█  ▄▄▄ ▀▄▀
10:00:01 INFO ▀ ▀▀▀ ▀ ▄██▄▀ ▄▀  ▀ ▄
10:00:01 INFO █▀▀▀▀▀█  ▄█▀▀  █▄ █  
10:00:01 INFO █ ███ █ ▄▀▄▄▀▀█▀█▄ ▀▀
10:00:01 INFO █ ▀▀▀ █ █▄▀ ▀▄▀▀ █▄▄ 
10:00:01 INFO ▀▀▀▀▀▀▀ ▀▀▀  ▀  ▀▀   
10:00:01 INFO waiting
10:00:01 INFO done
10:00:01 INFO scan this
10:00:01 INFO █▀▀▀▀▀█ ▀█  █ █▀▀▀▀▀█
10:00:01 INFO █ ███ █ █ ▀▄▀ █ ███ █
10:00:01 INFO █ ▀▀▀ █ ▀▀▀   █ ▀▀▀ █
10:00:01 INFO ▀▀▀▀▀▀▀ ▀▄█ ▀ ▀▀▀▀▀▀▀
10:00:01 INFO ▀▀▀█  ▀ █▄▀ ▄▀ ▄▀▀█ ▀
10:00:01 INFO ▀▄▄█ ▀▀▀▀█▀ ██▀▀▀▀ █▀
10:00:01 INFO ▀  ▀▀ ▀ █  ▀ █  ▀▀  ▀
10:00:01 INFO █▀▀▀▀▀█   █▄▄██▄▀▀█▄ 
10:00:01 INFO █ ███ █ ▄ ▄▀ ▄▀▄▄█ ▄▀
10:00:01 INFO █ ▀▀▀ █ █▄ █▄▀▄██▄ ▄ 
10:00:01 INFO ▀▀▀▀▀▀▀ ▀  ▀▀  ▀▀▀ ▀ 
10:00:01 INFO waiting
10:00:01 INFO done
10:00:01 INFO scan this
10:00:01 INFO █▀▀▀▀▀█ ▀█  █ █▀▀▀▀▀█
10:00:01 INFO █ ███ █ █ ▀▄▀ █ ███ █
10:00:01 INFO █ ▀▀▀ █ ▀▀▀   █ ▀▀▀ █
10:00:01 INFO ▀▀▀▀▀▀▀ ▀▄█ ▀ ▀▀▀▀▀▀▀
10:00:01 INFO ██▀▀ ▄▀ █▄█ ▄▀ ▄▀██ ▀
10:00:01 INFO ▄▄▀▀  ▀▀ ▄█ ██▀▀▀▀▀ █
10:00:01 INFO ▀▀▀▀ ▀▀▀█▄ ▀ █ ▄▀▀▀█ 
10:00:01 INFO █▀▀▀▀▀█  ▀▄▄▄██ ▀▀▀▀ 
10:00:01 INFO █ ███ █ ▄  ▀ ▄▀ ▄  ▄▀
10:00:01 INFO █ ▀▀▀ █ █▄██▄▀▄ █▄▀█▄
10:00:01 INFO ▀▀▀▀▀▀▀ ▀  ▀▀  ▀     
10:00:01 INFO waiting
10:00:01 INFO done
10:00:01 INFO scan this
10:00:01 INFO █▀▀▀▀▀█ ▀ ██▀ █▀▀▀▀▀█
10:00:01 INFO █ ███ █ ██ ▀▄ █ ███ █
10:00:01 INFO █ ▀▀▀ █ ▀▄▄█▄ █ ▀▀▀ █
10:00:01 INFO ▀▀▀▀▀▀▀ ▀ ▀▄█ ▀▀▀▀▀▀▀
10:00:01 INFO ██▀▀▄▄▀▄██████▄ ▀▀█ █
10:00:01 INFO ▀▀███▄▀▀█▄██  ▄▄▄▄ █▀
10:00:01 INFO ▀  ▀▀ ▀ █▀▀▄▀ ▄▀ █▄▄ 
10:00:01 INFO █▀▀▀▀▀█  ▄▄▀▀  █▄█▄▄▄
10:00:01 INFO █ ███ █ ▄▄▄▄▀▀█▀██▄▄▀
10:00:01 INFO █ ▀▀▀ █ ██▄ ▀▄▀▀ ▀▄ ▄
10:00:01 INFO ▀▀▀▀▀▀▀ ▀▀   ▀  ▀▀▀  
10:00:01 INFO waiting
10:00:01 INFO done
