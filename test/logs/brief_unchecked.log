start
                                         
  █▀▀▀▀▀█ ▄ █ ▀▄█▄▄▀▄▀▄█▀▀▀ ▀▄▀ █▀▀▀▀▀█  
  █ ███ █ ▄▄▄ █▄ █ ▄█ █▀▀ ▀▄▄ ▀ █ ███ █  
  █ ▀▀▀ █ ▄█ ▄▄▄▀▄█ ▄▀ ██▀█  ▄▄ █ ▀▀▀ █  
  ▀▀▀▀▀▀▀ ▀▄█▄▀ █▄█ █ ▀▄█ ▀ █▄█ ▀▀▀▀▀▀▀  
  █▀███ ▀▀▀█▄▀▄▀▄▀█▀▀▄▀▄▄▄▄██▀▄█ ▀ █ █   
  ▀▀▀▀██▀█▀▄▄ ▄  █▄▀█ █▄▄   ▄█▄▄█  ▄  █  
  ██ ▀▀█▀██▀  ▀▀▄▄▄  ▄▀▄▄▄▄▀▄ ▄▄▀▀▀▄▀▄▀  
     ▀▄ ▀▀█▄▀█▀ ▀█  █ ▄█  ▀  █ ██  █  ▀  
     ▄▀█▀ ▄▀▄▀▄ ▀▀   █ ▄▄▄▄▀▄▀█▀▀▀▀▄▀▄▀  
  ▄▄▀   ▀  █▄ ▄▀ █▀ ▄▄ ▄▄ █ ▄██▄▀█▀▄  █  
  ▄██▄  ▀█    ▀▀▄  ▀▀▄▀ ▄▄▄▀▄ ▄▀▀▀▀▄▀▄▀  
  ▀▄▀▄ ▄▀▄▄ ██▀ ▄ ▀   ▀█▄▄█  █▀█  ▀█  █  
  ▄█ ▀▀ ▀▀ ▄▀▀▄▀▄█▄█▀▄▀▄▄▄▄▀▄▀▄▀▀▀▀▄▀▄▀  
  █ ▄▄▀▀▀▀█ ▀ ▄▀▀ ▄ ▀ █▄█   ▀█ █▄▄▀█▀ █  
  ▀   ▀ ▀▀█▄█ ▀▀▄▀▄▀▀▄▀ ▄▄▄▀▄ █▀▀▀█▄▀▄▀  
  █▀▀▀▀▀█ ▀ ▄█▀▀ █▀ █  █  ▄ ▀ █ ▀ █▄  ▀  
  █ ███ █ █▀▀▀▄▄ ▀▄█▀▄▀▄▄▄▄▀▄▀▀▀███▄▀█▄  
  █ ▀▀▀ █ █▄▄ ▄█▀▀▀ █ ▄██ ▄▀█▄▄▄  ▄█▀▀█  
  ▀▀▀▀▀▀▀ ▀▀  ▀ ▀▀    ▀    ▀        ▀▀▀  
                                         
