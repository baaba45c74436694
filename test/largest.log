█▀▀▀▀▀█ █▄  ▄▀▄▀ ▀▄ ▀▀▀█ ██▄█ █▀   ▄ ▀█▄▄▄█▀▀  ▄ ▀██▄ █▀ █ █▀██ █▄▄▀▀  ▄ ▀▄█▄▄█▀ █ ▄▀ ▄▄▄ █▀ █▀█▀██▄█▀█▀▀▀▀ ▄ █▀▀▀▀▀█
█ ███ █ █▀▄▄▄█▄▄▀▄  ▀▀▄▄ ▀▀▄█ ▀█ ▄  ▄▀█ █▄█▀ ▄▄  ▀███ ▀█ ▄ ▀ ▀▀ ▀▄█   ▄ ▄▀███▄██▄▄ █ ▀███ ▀▀ ▄ █ ▀███▄▀▀ █▀▀▀ █ ███ █
█ ▀▀▀ █ ▄▀▀█ ▀▄▄  █  ███▄▀▄▄▄██▀▀▀██▀▀█▄█ █▀ █▀▄▀██▄██▄▄█▀▀▀█ █▄▄ █▀ █ ▄▀██▄█ ▄ ▀ █▀▀▀█▄█▄▄ ▀▄ ▄ ██▄█▄█▀▀ █▄  █ ▀▀▀ █
▀▀▀▀▀▀▀ ▀▄▀▄▀▄█ ▀▄█ ▀ █▄█▄█▄█▄█ ▀ █▄▀▄█ █ █ ▀ ▀▄▀▄█ █ █▄█ ▀ █▄█ █ █▄▀ ▀▄▀▄█ █ █ ▀▄█ ▀ █ █ █ ▀ ▀ ▀▄█▄█ █▄▀ ▀ █ ▀▀▀▀▀▀▀
█▀  ██▀  █  ▄▀▄▄▄█ ▄▄█▄▀▀█▄▄ █▀▀█▀▀ ▀█▄ ▄ ▀█▀ ▀ ▀▄▀ ▀ ▄▄█▀▀▀▀█▄ ▄▀███ ▀ ▀ ▀▄ ▀▀█▀▄█▀▀██▀  ▄█▀▄▀██▄  ▄ ▄▄▀▄▄██▄▄█▄▀▀▀▀
▀ ▀▀▀█▀  ▄▀ ▀▄▀▀ ▀▄▀ ▀   ▄▄▄▄█▀▀▀▀▀ ▀▄▄▄▄ ▄▀▀▀▀ ▀█▄▄▄▀▄ ▄▀▀▄▀▄▄ ▄ ▄▄▀ ▀ ▀▄▄▄▄ ▄█▀▀▀▄▀▄▄▄▄▀▄█▀ ▀▄▀▀▄ ▄▀▄█▀ ▀▀▄█▀███ █ 
█   █ ▀▄ ██▄▄▄ ▀  ▄ ▄▀▀ ▄▄█ ▄▄▀█▀ ▀██▀█ ▄ ▄█▀█  ▀█▄▀▄ ▄ ▄█▄▄▄█   █▀▀█▄▄▀███ ▄▄▀ ██▄▀█ █ ▄ ▄█▄   ▀█▄▄▀ ▀█▀ ▀ █▄ ▄█▀▄▀▀
▀▄ ▄██▀█▀ ▀█ █▄▄▄█▄ ▀▄ ███▄▄▄█▀█▀▀▀▄▀█▄ ▄▀▄▀▀ ▀ ▀▄▄▄▄▀▄▀▀ ▀ ▀▄▄ ▄▀▄█▀▀▀▄▀█▄ ▄▀▄▀▀█▄ ▀█▄▄▄▀▄▀▀ ▀ ▀▄▄▄▄ ▄█▀▀▀▀█   █ ▀  
 █▄▄ ▄▀██▀▀  ▀█ ▀▄█ ▄▄▄▄ █▄ ▄▄▀▄▄ ▀ ▀█▄▄▀▀██▀ ▀ ██▄▄▀ ▄▄▄ ▀▀█▀▄▀▄▄▄█▀ ▀ ▀█▄ ▀ ██▀▄▄ ▀█▄   ▄█▀  ▀▄▀█ ▄ ▄ ▄█  ▀ ▄▄▄▀ ▀ 
█▀▀▀ ▄▀▀  ▄▀█  ▀█▄▄▄▀████▄▄▄▄█▀▀▀ ▀ ▀▄▄▄▄ ▄█▀▀▀ ▀█▄ ▄▀▄█▀▀▀▄▀▄▄ ▄▀▄▀▀▀▀▄▀█▄▄▄ ▄█▀ █▄▀▄▄▄▄▀▄█▀▄▀▄▀█▄ ▄▀▄▀▀ ▀ ▄█ ███ ▄ 
▀ ▄  █▀▀▄█ ▄▄▄▄██▀▄▄▀▀▀▀ ▄▀ ▄▄▀█▀  ▀▄▀▀ ▄ ▄ ▄█▄▀▀▀▄ ▄ ▄ ▄ ▀ ▀█▄ ▄ ▄█▀ ▀▄██▄ ▄ ▄▄▄█▄ ▀ ▀ ▄ ▄██   ▀█▄▄ ▀██▀ ▀ █▄ ▄██▄▀ 
█ ▄▄▄█▀█ ▄▀▀▄█▀█▀▀ ██▀▄███▄ ▄█▀█▀ ▀▄▀█▄ ▄▀▄▀▀ ▀ ▀█▄▄▄ ▄ ▄▀▀▄▀▄▄▄▄ ▄▀▀▀▀ ▀▄▄ ▄▀▄▀▀█▄▄▀█▄▄▄▀▄▄▀ ▀ ▀▄▄▄▄ ▄█▀▀▀▀█  █▀    
▀ ▀▀█▄▀█ ▄██▀ ▀▀█ ▀█▀ ▀  █▄█▀▄▀▄█ ▀ ▀█▄▄ ▀▀█▀ ▀ ▀██ ▄█ ▀▄ ▀▄▄ ▀ ▄▄▄█▀ ▀ ▀█▄   ▀█▀▄▄ ▀█▄ ▄▄███ ▀▀█▀▀ ▄ ▄ ██▄ █ ▄▄▄▀ ▀ 
██ ▄▄▄▀▀█ ▀▀▀▄▄ ▀█▄  █ █▄▄▄▄▄█ ▀▀▀▀ ▀▄▄▄▄ ▄█▀▀▀▄▀█▄▄▄ ▄  ▀▀ ▀█▄ ▄ ▄▀▀ ▀ ▀▄▄▄▄ ▄█▀ ▀▄▀█▄▄▄ ▄█▀▀▀▄▀█▄ ▄▀▄▀▀ ▀▀██▀███   
▀ █▄▄▄▀██▀▀▀ ▄▄▄▀█▀██▀▀ ▀█▄ ▄█▀█▀ ▄▀█ █ ▄ ▄ █ ▀ ▀█▄ ▄   ▄ ▀ ▀█▄▄▀ ██▀█  █▀██  ▄▄██▄ ▀▀▄ ▄ ▄██ ▄ ▀█▄ ▀▀▀█▀ ▀ █▄ ▄██▄▀ 
 ▄▀▄█▀▀▀█ ▀ ▄▄ ██▀▀▄▀▄▄▄▀█▄ ▄▄█▀▀▀█▄▀█▄ ▄▀▄▀▀▀▀ ▀█▄▄▄▀▄ █▀▀▀█▄▄▄▄ ▄▀▀▀▀ ▀█▄ ▄▀▄▀▀▄█▀▀▀█▄▄▀▄█▀ ▀ ▀▄▄▄▄ ▄█▀ ▀▀█▀▀▀█ ▀  
▀   █ ▀ █▀▀██▄▀▀▄▄██▄▀█▄█▀▄█  █ ▀ █ ▀█▄ ▀ ▄█▀ ▀▄▄ █ ▄▄▄▀█ ▀ ██▄   ▄▄▀  ▀▀█▄ ▄▀██▀ █ ▀ █ ▄▄█▄▀ ▀█▀ █ ▄ ▄▄▄▄▀██ ▀ █▀ ▀ 
█▀▀███▀▀▀ ▀ ▄▀ █▀▄█▀ ▀ ▄██▄▄▄▀▀██▀█ ▀▄▄▄▄ ▄█▀▀▀▄▀▄▄ ▄▀▄██▀█▀█▄▄ ▄ ▄▀▀ ▀▄▀▄▄▄▄ ▄▀▀▀▀▀██▀ ▄ ▄█▀▀▀▄▀█▄ ▄▀▄▀▀ ▀█▀▀▀██▀   
█▄█▀▀█▀██  ▄▀ ▄█▀██▀▀ ▄▀███ ▄▄▄▄█▀█ ▀ ▀ ▄▄▄▄▄ ▀ ▀▀██▀ ▄██▀▀▀██▄ ▄███  ▀█▄▀▀▀▄ ▄██▀▀▀▀▄▄▄▀ ▄█▀▀  ▀█▄   ▄█▀  ▄▀ ▀ ▄▀ ▀ 
▀▄▀█▀█▀▀██ █▀█▀▄▀▀ █ ▀█ ██▄ ▄▀▄▄███ ▀█▄ ▄ ▄▀▀ ▀ ▀█▄▄▄▀▄▄███▀▄▄▄ ▄ ▄▀▀▀▀ ▀█▄▄▄▀▄▀▀▀  ▄▄ ▄▄▀▄█▀ ▀▄▀▄▄█▄▀▄█▀ ▀▄▀▄▀▄▄  ▀▄
▀▄ █▄█▀▀▀ ▀▀ ▄█▄█  █▄▀██▀▀█▀▀▀▄▄██▀ ██▄   ██▀  ▄██▄ ▄▀██▄▀▀███▄ ▀ ▄█▀ ▄▄▄█▄ █▀▀ ██▀ █ ▄ ▄▄▀ ▄ ▀ ▀ ▀█▄ ▄▄█▄ ▀  ▀ ▄▀▄ ▀
 ▄██▀ ▀▄ ▀▄ ▀█▀██▄ ▀ █▀▀█▄▄▄▄▀ ▄▄▀█ ▀▄▄ ▄ ▄█▀ ▀▄▀▄▄ ▄ ▄██▀█▀██▄▄▄▀▄█▀ ▀▄▀▄▄ ▄ ▄█▀▀█▀█   ▄ ▄▀▀▀▀▄▀█▄ ▄▀▄▀▀▀▀▄   ▄▄▀   
▄█▀█▄█▀▄█▄ ▄ █▀██▀▄▀▀▀▄▄ █▄ ▄   █▀█▀▀█▄ ▄ ▄▄█ ▀ ▀▀▀█  ▄██▀█▀██▄ ▄▄█▄▄ ▀ ▀ ██▀ ▄█▀ ▀▀█▄▄▄  ▄█▀▀▄ ▀█▄   ▄█▀  ▄▀ ▀ ▄▀▄▀ 
   ▀▀█▀█▄█▄  █▄██▀▀▄█▄ █▄▄▄ ▄▀▄▄███ ▀▄▄▄▄ ▄▀▀▀▀ ▀█▄▄▄▀▄█▀▀█▀█▀▄ ▄ ▄▀▀▀▀ ▀█▄▄▄▀▄▀▀▀▄ ▄▄ ▄▄▀▄█▀ ▀▄▀█▄ ▄▀▄▀▀ ▀▄▀   ▄█ ▀ 
 ▀█▄▀▀▀ ▀ ▀█  ▀  ▀▄█▄▀▄ █▀█▀ ▀▄▄██▀ ▀█▄ ▄ ▄█▀ ▄ ▄█▄ ▄▀▀██▀█ ███   ▄█▀▀ ▄██▄ ▄ ▄█▀ ▀ █▄  ▄██ █ ▀ ▀▀▄▀▄████ ▀  ▀▀▄▀▀▄ ▀
 ▄ ▄▄█▀▄▀▀▀   ██ ▄▄█ ██▀▀█▄▄▄▀ ▄█▀▄▄▀▄▄▄▄▀▄█▀ ▀▄▀▄▄ ▄ ▄████▀██▄ █▀▄█▀ ▀▄▀▄▄ ▄▀▄▀▀▀▀▀█   ▄ ▄▀▀▀▀ ▀█▄ ▄▄▄▀▀▀▀▄   ▄▄▀   
▄▀   █▀██ ▄▀█▀▄▀█▀▀█▄▀  ▀█▄ ▄▄ ██▀█ ▀█▄ ▄▄██▀ ▀ ▀ █▀▀ ▄▀▀█▀▀▀█▄  ▄▀▄█ ▀ ▀ ▀█ █▀█▀▀▀▀▀▄▄ ▀ ▄█▀ ▀▄▄██ ▄ ▄█▀ ▄▄▀ ▀ ▄▀ ▀ 
████▀█▀▀ █▄ ▀ ▄▀▀▀██▀▀▄█▀▄▄▄▄▀▄▄███ ▀█▄▄▄ ▄█▀▀▀ ▀█▄▄▄▀▄▄▀▀█ ▄▄▄ ▄ ▄▀▀▀▀ ▀█▄▄▄▀▄█▀▀█▀▄▄▀▄▄▀▄█▀▀▀▄▀█▄ ▄▀▄▀▀ ▀▄▀ ▀ ▄█ ▀▄
▀▄▀██▀▀▀█▀▀▄█▄ ▄▀  ▄ ▀█ █▀▀  ██▀▀▀█▄▄██ ▄ ▄██▀  ██▄ ▄ ▄██▀▀▀██▀ ▄ ▄█▀ █ ▄▄█ ▄ ▄▀▄▀█▀▀▀█ ▄█▀▄▄ ▀ ▀ ██▀▄██▀ ▀▀█▀▀▀█▀▄▀▀
▀▄▀ █ ▀ █▄ ▀ ▄█▄▄▀▀▄█▄▄▀▀█▄ ▄██ ▀ █▄▀█▄ ▄▀▄█▀ ▀ ▀▄▄▄▄ ▄ █ ▀ ██▄▄▄ ▄█ ▀▀▄▀▄▄ ▄ ▄▀▀▀█ ▀ █ ▄ ▄▀▀▀▀ ▀█▄▄▄ ▄▀▀▀▀▀█ ▀ █▀▀  
▄▀▄▄▀█▀▀█▄▄ ▄██▄▄█▀▀ ▀▄▀██▄   █▀███ ▀█▄█▀▄▀▄▀ ▀ ▀ ▀▀▄▄▄ ▀██▀█▄▀ ▄▄█▄▀▄▀ ▀█▄▀▀▄▄█▀▄▀▀█▀▀   ▄█▀ ▀▄███ ▄ ▄█▀▀ ▀███▀▀▀ ▀ 
▄█▄█▀▄▀▄██▀  ▀▀ ██ █▀██  ▄▄ ▄▄█▄▀█▄ ▀▄▄▄▄ ▄█▀▀▀▄▀█▄▄▄ ▄▀ █▄█▄▄▄▄▄▀▄█▀▀▀ ▀▄▄▄▄▀▄█▀▄ █▄ ▀▄▄ ▄█▀▀▀▄▀█▄ ▄▀▄▀▀ ▀█▄▀▀ ▀█ ▀ 
▀▀▄▀▀▄▀ █  ▀█ ▀▄▄▀▄ ▄▄  ▀ █▀▄▄█▄▄█▄▄██▀ ▄ ▄█▀▀▄ ▀█▄██ █ ▀▄▄▀▄▀▄ ▄█▀█▀▄▀ ██▄ ▄ ▄▀█  █▄▀▀ ▀▄▄▄█▀▀ ▀█▄█ ▄▀█▀ ▀█▄▀▄  █▄▀▀
▀▀▀██▀▀▀▀▀▀▄ ▀ ▄█  █▄▄█ ▀█▄ ▄▄█ ▄▀▄▄▀█▄ ▄▀▄▀▀ ▀▄▀▄▄ ▄ ▄▄ ▄▀▄▄▄▄▄▄ ▄█▀ ▀  █▄ ▄▀▄▀▀ ▄█ ▀  ▄ ▄▀▀▄▀ ▀▄▄▄▄ ▄█▀▀▀█ ▀█▀ ▀ ▀▀
▄█ ▀▀█▀▀▀  ▄█▀  ▀ █▀  ▄ ▀█▄ ▄██ ▄█▄ ▀█▄█ ███▀ ▀ ▀█▄ ▄ ▄▀ █▄▀▄▄▀ ▄ ▄██   ███▀ ▄██▀▄ ▀▄ ▀   ██▀ ▀ ▄█▀ ▄ ▄▀▄▀▄▀▄██▀▄▀  ▀
▄▀ █ ▄▀▄█ ▀ ▀▀▄█▄█▀ ▀▀ ██▄▄▄▄▄▀▄ ██ ▀▄▄▄▄ ▄█▀▀▀▄▀▄▄ ▄ ▄ ▄█▄███▄ ▄▀▄█▀ ▀ ▀▄▄▄▄ ▄█▀▄ ▀  ▀ ▄ ▄█▀▀▀▄▀█▄ ▄▀▄▀▀ ▀█▀█▀▀▀█ ▀ 
▄ ██▀ ▀ ▀▄  ▀▀ ▀▄█▀▀▀ ▄▄  ▀ ▄▄█▄▄█▄ ▄▄█ ▄ ▄▀▄ ▀ ▀█▄   ▀ ▀▄▄▀▄█▄█▀ ▄▄▀ ▀ ▀██ ▄ ▄█▄  █▄▀▀▀▄▄▄▀ ▄  ▀█▄▀▀███▀ ▀█▄▀█  █▄▀▀
▄██ ▀█▀██  ▀ ▀▀▀▀█ ▄█▄█ ▀█▄ ▄ ▀ ▄█▄▄▀█▄ ▄▀▄▀▀ ▀ ▀▄▄ ▄ ▄▀ █▄█▄▄▄▄▄▀▄█▀ ▀▄▀█▄▄▄▀▄▀▀ ▄█ ▀▄ ▄▀▄▀▀ ▀ ▀▄▄▄▄ ▄█▀▀▀█ ▀█▀ ▀▀█ 
   █▄▄▀▀███ ███▄▄█▄█▀   ██▄▄▀ ▄ ▄█▄ ▀█▄▀▀█▀█▀▄▀█▄█▄▀▄▀▀▀██▄█▄█▄▀▄ ▄█▀▄▀ ▀█▄ ▄▄▀█▀▄▀█▄ ▀ ▄ ██▀ ▀ █▄█ ▄ ▄▀█ ▀█▄██▀ ▀ ▀ 
▀█  █▄▀█ ▀ █▄██   █ ▄▀██ ▄▄▄▄▄█ ▀█▄ ▀▄▄▄▄ ▄█▀ ▀▄▀█▄ ▄▀▄█ ▀▄█ █▄▄▄▀▄▀▀▀▀▄▀▄▄ ▄ ▄█▀▄ ▄▄ ▀ ▄ ▄▀▀▀▀▀▀█▄ ▄▀▄▀▀▀▀▄▄█▀▀▀█ ▀ 
▄█▀▄▄█▀▄█▄▄█▄ ▀▄ ▀█ ▀ ▄███▄ ▄ █▄▄▄▄ █▄▀ ▄ ▄▀█   ▀▀▄ ▄▄▄ ▀█▄▀▄▀▄█▀ ▄█▄ ▀▀▀█▀ ▄ ▄██  █▄▀▀█▀ ▄█▀▄▄▀██▄▀ █▀█▀ ▀█▄▀▄  ▀ ▀ 
▀█▄██▀▀▀█ ▀▀██▀▀▀████▄ ▄▀▄▄ ▄ █▀▀▀█ ▀█▄ ▄▀▄▀▀ ▀ ▀▄▄▄▄▀▄▀█▀▀▀██▄ ▄ ▄█▀▀▀▄▀█▄▄▄▀▄▀▀ █▀▀▀█▄▄▀▄▀▀ ▀ ▀▄▄▄▄ ▄█▀▀▀██▀▀▀██ █▄
█▄█▀█ ▀ █▄█▀▀▀▀ ▄▀█▄▄▄▀ ▀█▄▄  █ ▀ █ ▀█▄▀  ▄█▀ ▀███▄ ▄▄▀██ ▀ ███▀▀▄▀█▀▄   █▄▀▄██▄▄▀█ ▀ █ ▄ ▀█▀ ▀ █▄▀ ▄ ▄█▄ ▀▄█ ▀ █▀  ▀
 ▀  █▀▀██ ▀▀  ▀▀▀ ▄▄  █▄▀▄▄▄▄██▀▀██▄▀▄▄▄▄▀▄█▀ ▀▄▀▄▄ ▄ ▄▄████▀█▄▄▄ ▄█▀ ▀▄▀▄▄ ▄ ▄▀▀███▀▀█ ▄ ▄▀▀▀▀ ▀█▄▀▄ ▄▀▀▀▀ ██████   
▄█▀ ▀ ▀▀▄▀ ▀▄▄██▀▀▄▄▀   ▀▀█ ▄█ ▀ █  ▀█▄ ▄ ▄█▄ ▀ ▀█▀▄▀ ▄▄█▄ ▄▀█▄ ▄ █▀█ ▀ ▀▄█ ▄ ▄▀▄█▄▄ ███  ▄█▀█ ▀▀█▄██▄▄█▀▄▀▄ █▄█▀▀ ▀ 
▄▀ ▄ ▀▀   ██▄  ▀ ██▀  ▄▄▀▄▄ ▄█ ▀ ▄ ▄▀█▄ ▄▀▄▀▀▀▀ ▀█▄▄▄▀▄▄▄▄ ▄ █▄ ▄ ▄▀▀▀▀ ▀█▄▄▄▀▄█▀██ ▄▀█▄▄▀▄█▀ ▀ ▀▄▄▄▄ ▄█▀▀▀▀▀▄▄███ █ 
▀▀██▄█▀▀▀▄ ▀▀▀▀▄ █▄▄▀▀▄ ▀██ ▀▀▀▀▀   ▀▀▄ ▄ ▄█▀▄ ▀▄█▄ ▄██▄█▄ ▄   ▀  ▄█▀▄▄███▄ ▄█▀▄▀▀▄█▀██ ▄▀█▀▄ ▀ ▀█▄ ▄ ███ ▀ ██▄█▀▀▄ ▀
▀  ▀ ▄▀▄██ █  ▀▀█▀▄▄█▄ ▀ █▄▄▄▄▄▀ ▄▄▄▀█▄ ▄ ▄█▀ ▀▄▀▄▄ ▄ ▄▄▄▄▄█ █▄▄▄▀▄█▀ ▀▄▀▄▄ ▄ ▄█▀▄ █ ▀█ ▄ ▄▀▀▀▀ ▀▄▄▄▄ ▄▀▀▀▀ █▄▄▄▀█   
█▄▀█▄█▀█▄ ▄█ ███▀▀▄█▄ █▀██▄ ▄█ ▀ █▀ ▀██   ███ ▀ ▀▄█▄  ▄▄█  ▄ █▄ ▄ ▀█▄ ▀ ▀▄▀▄▀ ▄█▀▀▄▄ ██▀▀ ▄█▀█▄█▄█▄ ▄▄▀██▄   █▄█▀▀ ▀ 
██▀██▀▀▀▄▄█  █▄▀▄▄▄ ▀▄█ ▀▄▄ ▄█   ▄  ▀█▄ ▄ ▄█▀▀▀ ▀█▄▄▄▀▄▄▄▄ █ ▄▄█▄ ▄▀▀▀▀ ▀█▄▄▄ ▄█▀█   █▀▄▄▀▄█▀ ▀▄▀▄▄▄▄▄▄█▀ ▀▀▀▄▄█▀█ █▄
██▄ █▀▀ ▄▀▄▄▄▀▄ ▀▀██▄█  ██▀  ▀▀▀   █▄█▄▀▄ ▄█▀▄▄▀██▄ ▄█▀▄   ▄ ▀█▄  ▄█▀█ ▀▄█▄ ▄██ ▄█▄█▀▄█ ▄▀▀▀█ ▀ ▀█▄ ▄ ███ ▀ ██▄█▀▀▄▀▀
 ▄▀██▀▀▄▀ ▀▄▄    ██▄ █  ▀█▄▄▄██   ▄▄▀█▄ ▄▀▄▀▀ ▀▄▀▄▄ ▄ ▄▀█▄ █ █▄ ▄▀▄█▀ ▀▄▀█▄ ▄▀▄▀▀███ ▀█ ▄ ▄▀▀ ▀ ▀▄▄▄▄ ▄█▀▀▀ █▄▄ ▄    
██ █▀▄▀▀█ █▄  ▄▄▄▄█ ██▄▀▀█▄▀▀█ ▀ █  ▀█▄ ▄ ▀█▀ ▀▀▀▄▀ ▀ ▄▄█ ▀▄ █▄ ▄  ███▄ ▀▀▄▄  ▄█▀▀▄▄ ██▀  ▄█▀▄▀███▄ ▄ ▄▄▀▄▄▄▄▀█▀▀▀ ▀ 
▀ █ ▀█▀▄█▀▀█▄█▀ ▄▀███ ▀ ▀▄▄▄▄█   ▄  ▀▄▄▄▄ ▄▀▀▀▀ ▀█▄▄▄▀▄▄▄▄  ▄█▄ ▄▀▄▀▀▀▀ ▀▄▄▄▄ ▄█▀█▀ ▄▀▀▄▄▀▄█▀ ▀▄▀▀▄ ▄▀▄█▀ ▀▀▀▄▄█▀█ █ 
 ▀▀   ▀ ▄ ▀▄▀▀█▀▄█ ▄▄▀█ ▀▄█ ▄▄█▀▀▀███▀█ ▄ ▄█▀█  ▀█▄▄▀ ▄ █▀▀▀█▀▄  ▄▄██▄▀▀███ ▄█▀ ███▀▀▀█ ▄ ▄█▄   ▀█▄▄▀ ▀█▀ ▀ █▀▀▀█▀▄▀▀
█▀▀▀▀▀█ ▄▀ ▀█▀▀▄▀ ▄█▄ █▄▀█▄▄▄▄█ ▀ █▄▀█▄ ▄▀▄▀▀ ▀ ▀▄▄▀▄▀▄▄█ ▀ █▄▄ ▄▀▄█▀▀▀▄▀█▄ ▄▀▄▀▀ █ ▀ █▄▄▀▄▀▀ ▀ ▀▄▄▄▄ ▄█▀▀▀██ ▀ █ ▀  
█ ███ █ ▀▀▀▄▀▄  ▀██▄▀   ▀█▄ ▄█▀█▀▀▀ ▀█▄▄▀▀██▀ ▀ ██▄▄  ▄▀██▀██ █▀▄ ▄█▀ ▀ ▀█▄ ▀ ██▀ ▀▀█▀██  ▄█▀█ ▀▄▀█ ▄ ▄ ▄█ █▀█▀██▀ █▄
█ ▀▀▀ █ ▄▄▀▀██▀▀▄ ▄ █ █ ▀▄▄▄▄ ▄█▀▀▀ ▀▄▄▄▄ ▄█▀▀▀ ▀█▄ ▄▀▄▀▀▀▀▄▀█▄ ▄▀▄▀▀▀▀  █▄▄▄ ▄█▀▀▀▄▀█▄▄▄▀▄█▀█▀▄▀█▄ ▄▀▄▀▀ ▀     ██   
▀▀▀▀▀▀▀ ▀▀▀▀    ▀  ▀  ▀   ▀      ▀ ▀ ▀▀      ▀ ▀▀▀     ▀▀ ▀ ▀▀     ▀▀ ▀  ▀▀         ▀▀     ▀▀   ▀▀   ▀▀▀▀ ▀ ▀  ▀ ▀  ▀
