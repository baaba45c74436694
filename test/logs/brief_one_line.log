start
{"level": "info", "msg": "█████████████████████████\n██ ▄▄▄▄▄ █  ▀▄ █ ▄▄▄▄▄ ██\n██ █   █ █▀█▀███ █   █ ██\n██ █▄▄▄█ ██   ▀█ █▄▄▄█ ██\n██▄▄▄▄▄▄▄█ █▄▀ █▄▄▄▄▄▄▄██\n██ ▀▄ █▄▄ ██ ▄ ▀▄█▀▄▀▄▄██\n██▀▀▄▀█▄▄███ ▄▀ ▄██▀█ ▄██\n███▄████▄█▀▀██▄▄ █   ▀▀██\n██ ▄▄▄▄▄ █ ██ ▀▄█▀ ▄▀▀███\n██ █   █ █▀█▄▀█▀█▀█▄▄ ███\n██ █▄▄▄█ █▄ █▄▄▀▀ █▀▄█▀██\n██▄▄▄▄▄▄▄█▄▄▄▄█▄██▄▄▄████\n▀▀▀▀▀▀▀▀▀▀▀▀▀▀▀▀▀▀▀▀▀▀▀▀▀\n█████████████████████████████\n██ ▄▄▄▄▄ █ ▄▄ ██ ███ ▄▄▄▄▄ ██\n██ █   █ ██▄█▀█  ▄ █ █   █ ██\n██ █▄▄▄█ █ ▀▀▄▄▄ █▀█ █▄▄▄█ ██\n██▄▄▄▄▄▄▄█ ▀▄▀▄█ █ █▄▄▄▄▄▄▄██\n██ ▄▄▀█ ▄█▄▄█ █▀▄▀ ▄  ▄▀█  ██\n██▀▄ █  ▄▀█▄ ▄ ██▄█ ▄▄▄ ▄█▄██\n███   ▀ ▄█▄   ███  ▀ ▀███▀ ██\n██▄▄█ ▀█▄  █  ▀█ ▄▄ █▀▀ ▄█▄██\n██▄▄██▄█▄█▀▀▀▀▄▀█▀ ▄▄▄ ██▄▀██\n██ ▄▄▄▄▄ █▀█▄ ██▀▀ █▄█ ███▄██\n██ █   █ ██▄█  ▀█ ▄▄▄▄ █▀▀███\n██ █▄▄▄█ █ ▀  ▀▄▀█  ▀  ▄█▄▄██\n██▄▄▄▄▄▄▄█▄▄▄█▄█▄█▄▄███▄██▄██\n▀▀▀▀▀▀▀▀▀▀▀▀▀▀▀▀▀▀▀▀▀▀▀▀▀▀▀▀▀"}
next
                         
  █▀▀▀▀▀█  █▄█▀ █▀▀▀▀▀█  
  █ ███ █ ▀█ █▀ █ ███ █  
  █ ▀▀▀ █   ▀ █ █ ▀▀▀ █  
  ▀▀▀▀▀▀▀ █▄▀▄█ ▀▀▀▀▀▀▀  
  ▀██▄█▀▀█▀█▀▀ ▀█   █    
  ▀ ▀█ █▀█▀▀█ ▀ ▄ ▀ ▄ ▀  
        ▀ █▀▄▄▀▄▀▄▀▄▀▄▀  
  █▀▀▀▀▀█ █▄▀█▄█▀█▄█▀█▄  
  █ ███ █ ▀▄▄▀ ▀█▀ ▀██   
  █ ▀▀▀ █ █▀▀ ▀ ▄ ▀ ▄▄▀  
  ▀▀▀▀▀▀▀ ▀▀▀ ▀ ▀ ▀ ▀ ▀  
                         
