                                             
  █▀▀▀▀▀█  █ ▄▀▄   ▄▀▀▄▀ ██ ▀██  ▀▀ █▀▀▀▀▀█  
  █ ███ █  ▀▄▀▄██▄▀█ ▄▄███▀  ▀███▀▄ █ ███ █  
  █ ▀▀▀ █ ▄▄█▀ ▀▀▄█ ▄▄▀▄▄▀▀▄▄█  ▀▄▀ █ ▀▀▀ █  
  ▀▀▀▀▀▀▀ ▀ █▄█ ▀▄▀▄▀ ▀▄▀▄▀ ▀ █▄▀▄▀ ▀▀▀▀▀▀▀  
  █ ▄▀ ▀▀▄██████▀▄▄▄█▀▀▀█▀ █▄  ▄█ ▀▀ ▀ ▄  ▄  
  ▀  █▀ ▀    ▀▀▄▄ ▀ ██ █▀ ██ ▄█ ▀█▄ ▄▀▄██▄   
  ▀ █ ▄▀▀▀ █ ▄▀▄▀▄███ ██▀▄ ██ ▄██▄  ▀█ ▀ ▄▀  
  ▀█▀▀▄ ▀▄█▀▄▄██ ▄ ██▀▄▄▀█ █ ▄▀▄  █▄▀▄██▀▄▀  
  ▄▄ ▀ ▀▀█▄█  ▀██▀▄██ ▄█▄▄ ▄█  ▀███ ▄▀ ▄▄ ▄  
  ▀ █▄ ▀▀▀▄█▀█  ▀▄▄▀  ▀▄▀▄▀ █ ▄▄ ▄▀▀▀▄ ▄  █  
  ▀▀ ▄█▀▀ █▄ ▀ █▀▄▄█  ▀▄█▀ ██▄▄█ ▀▀ █▄ ▄ ▀█  
   █ █ ▄▀ ▄▀  ▀▄█ ▄ ██ █  ███▄█▀▀█  █▄  █▄   
    ▄█ ▀▀██▄ ▀██▀ ▄██▄ █▀ ▄▀█ ▄██▄  ▀█▀   ▀  
  █▄█▄▀▀▀█▀█▀▄▀██ ██▀▄▄▄▀█▀▄▀  ▄█▄ ▄▀█ ▄ ▄▀  
   ▄ ▀▄▄▀  ▄▀█  ▄█▀  █▄█▄ █ ▀ ▀  ▀▄ ▄▀ ▄▄▄▄  
  ▀ █▀▀ ▀▄ ▀█▄▀ ▄█▄▄▀  ▄█▀█▀▀  █▀ █ ██  ▀ █  
  ▀  ▀ ▀▀▀██▀▄██▀▀ ▄█ ▀▀█  ▀▄  ▄█▄█▀▀▀██▀ █  
  █▀▀▀▀▀█ ▄█▄▄▀▄ ▄▄ ███▀▀ ▀██▄  █▀█ ▀ ██▄    
  █ ███ █ ▄   ▄ ▄▀▀ █▄ ▄▄▀  ▀▄ ██ ███▀█  ▄▀  
  █ ▀▀▀ █    ▄▄  ▄ ▀▀▄ ▄▀█▀█ ▄▄██ ▄█▄█▀▄▀█▀  
  ▀▀▀▀▀▀▀ ▀ ▀▀▀ ▀   ▀▀ ▀      ▀▀▀▀▀   ▀  ▀   
                                             
