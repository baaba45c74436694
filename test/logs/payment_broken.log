                                                     
  █▀▀▀▀▀█   ▄▄ █▄ ▄▄█ ██   █▀ █▄██▄▄█▄█▀▄▄█ █▀▀▀▀▀█  
  █ ███ █ ▄ ██▄▄ ▄█  ▄▄▀ █▀█▄   ▀  ▀█  ▀ █▀ █ ███ █  
  █ ▀▀▀ █ ▄ █▀█▀ ▀██▀█ ▀█▀▀▀█ ▄███ ██▀ ▄▄   █ ▀▀▀ █  
  ▀▀▀▀▀▀▀ █▄█▄█ █▄█ ▀ █▄█ ▀ █ ▀ ▀ ▀ ▀▄█▄▀ ▀ ▀▀▀▀▀▀▀  
  ▄█▀▄  ▀▄▄█▀ █▀▄█▀█▀▀█ ▀█▀██▀▄▀▀ █ ▀▀▀ ▀█  ▀█ ▀ ▄▄  
  ▀ █▀▀▄▀██ █ █ ▀ ▄▀█ ▄▄ █▄▄ █▀▄▄ █▄ ██ ▄█▄▄ ▀ █ ██  
  █▀███▀▀█▀██  ▀▀ ▀ ▀▄█▄▀ ▄ ▀▀▄▄  ▀▀▀▄█▄▀   ▀▄▀▄▀██  
  █▀▄ █▄▀▀  █ ▄▄▀▀▄▄██ ▀ █▄ ▀▄▀▄ █▄█ ██ ▀ ▀▄  ██▄▀▀  
  ▄▄█▄▄▄▀▄▀▀  ▄██▀▀█▀█▄▀▀█   ▄█▀▀█▀█▀█▀ ▀█ █ ▄█▀▀██  
   ▄▄█  ▀█ ▀█▀█ ▀▀▀█ ▄█▄█▄█▄▄ ▀▀▀▄█▀▀▄█  ▀ ▀ ██▀▀▀▀  
  ▀██▀▄█▀█▄ ▀█▄█▄█  ▄██▄▀██▀█▄█▀ █▀ ▀█▀▀▀  ▀ ▀▀  ██  
  ▀▀▀▄█▀▀▀█▀▄ ▀█▄▄▄▄▄██▄█▀▀▀█▀▀   █   █▄ ▀█▀▀▀█ ▀█▀  
  ▄▄ ▄█ ▀ █  ▄▀█▄▀▄▄▄▄ ██ ▀ █ ▄█▀█▀█▀▄▀▄▀▀█ ▀ █  █▄  
  ▀██▄█▀▀▀██ ▀▄ ▄▄▄██▀█▀█▀██▀▄▄▀ ▄█▀ ██▄ ▄▀██▀▀ ▀▀▀  
  ▀█ ▀ ▄▀ ▀█▄▀▄▀█▄██ ███  █  ▀▀ ▀▀█▀▀▀▀▀▀▀▀▄▄▄   ██  
  ▀█▀▀█▀▀▄▀ ▄█▄▀▄▄█ ▄▄▄▄ ███ █▀▄ ▀▀  ██▄ ▄  █ █▀▀▀▀  
   ▄▄ █▀▀▄▄ ▄██  █▀▀██ █▄█▀ ▄█▀ ▀ █▀ ██▀▀▀▀▄     ██  
  █▀██▄▀▀▀█▀ ▄▄▄███▀██▄▄▀    ██   █▀ ██▄ █▀███▀█▀█▀  
  ▄ ▄▄▀▀▀▀▀ ▄▀ ▄▄▄█▀▀█▄ ▀▄▀ ▀▀█▀▀▄██▀▄▀█▀▀▄▄█   ▀▄█  
   █▄▄ ▀▀█▄██ ▀   ▄ ▀▄███ ▄▀▀▄█▄▄██ ▀▄██ ▄ ██   ▄█▀  
  ▀▀▀   ▀▀█▀▀ █▀█  ▀▄█▀ █▀▀▀█▀▀█▄▀██ ▀▀▀ ▀█▀▀▀█▀▀█▄  
  █▀▀▀▀▀█  ▀█▄▀▄▄▀█▄▀ ▀▀█ ▀ ██▄▀█▄▄▀▀██  ▀█ ▀ █▀▀▀▀  
  █ ███ █  ▀█ ▀▄▄ ▄▀ █  ▀▀▀▀▀█▀▀▀▀▀▀ ▀█ ▀██▀███▄ ▀█  
  █ ▀▀▀ █ █▀█▄ ▄█▄ █ █▄▄▄ █▀███   █▄▄▀█ ▄▄█ ▀▀▀▄▀ ▀  
  ▀▀▀▀▀▀▀  ▀  ▀ ▀▀▀   ▀▀    ▀ ▀ ▀ ▀▀▀ ▀▀▀    ▀▀▀  ▀  
                                                     
