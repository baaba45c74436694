                                     
  █▀▀▀▀▀█  ▄▀    █▄▄ █▀  ██ █▀▀▀▀▀█  
  █ ███ █ ▀▄ ▀▄ ▄▄  ▀▄▄ ▀▄▄ █ ███ █  
  █ ▀▀▀ █  ▀▄▄█▄▄█   ██▄ █▀ █ ▀▀▀ █  
  ▀▀▀▀▀▀▀ █ ▀▄▀▄▀▄█▄▀▄█▄▀ ▀ ▀▀▀▀▀▀▀  
  ▀▀█▄▀█▀█▀▄ ▄██▀▄▄▀▀  ██  ▀█▄ ▄▀ ▄  
  ▀▄ ▄█ ▀  ▄█▀█▄▀▄ █ ▄▀▄ ▄ ▄██▀▄▀▄█  
  █  ▀█▀▀█  ██ ▄▄▀ ██▀ ██   ██ █  █  
  █     ▀▀  ▄▄ ██▄▀▄▄ ▄▄▄▄▀ █▄▀█▀▄▀  
  ▄▀█▀█ ▀  ▀█▄█▀   ██  ██   ██ █  █  
  ▀▀▀██▄▀  ▀▄▀█▄▀▄ ▄▄▄ ▄ ▄ █▀▄▀▄▀▄▀  
    ▄▀  ▀ ▄ ██ ▀ ▀ ▀█▀ ██▀  ██ █  █  
  ▀▄▄█▀▄▀▀▄█ ▄ █▄▄▄▄▀  ▄█▄▀▀▀▄▀▄ ▄▀  
  ▀   ▀ ▀ █ ▄▄██▄  ██  ██▀█▀▀▀██  █  
  █▀▀▀▀▀█ █▄█▀█▄▀▄█▄▀▄▀▄███ ▀ ██▀▄█  
  █ ███ █ ▀▄▄█  ▀▄▄██  ██ ██▀▀█▀ ▄▀  
  █ ▀▀▀ █ ██▀▄ ▀ ▄▀█▀  ▄▄▀█▀ ▄▀▄ █▀  
  ▀▀▀▀▀▀▀ ▀▀  ▀        ▀▀ ▀  ▀▀▀ ▀▀  
                                     
next
                         
  █▀▀▀▀▀█ █ ▄ ▀ █▀▀▀▀▀█  
  █ ███ █ ▄ ▄ ▄ █ ███ █  
  █ ▀▀▀ █  ▄▄   █ ▀▀▀ █  
  ▀▀▀▀▀▀▀ █▄▀ ▀ ▀▀▀▀▀▀▀  
  ▀▄██▄█▀█▄▀█ ▄ ▀▄ █ ██  
  ▀▀ ▄██▀▄▀▀▄ ██▀▀▀▀██   
  ▀ ▀  ▀▀▀█▄▄▀ █ ▄▀▄▄▀▀  
  █▀▀▀▀▀█ █▄█▄▄██ ▀ ▀ ▄  
  █ ███ █ ▄ ▀▀ ▄▀ ▄▀ ▄▀  
  █ ▀▀▀ █ ▀ ▀█▄▀▄ █▄▀ ▄  
  ▀▀▀▀▀▀▀ ▀▀ ▀▀  ▀   ▀▀  
                         
