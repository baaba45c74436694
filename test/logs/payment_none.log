                                 
  █▀▀▀▀▀█  ▀  ▀███▄▀▀▀█ █▀▀▀▀▀█  
  █ ███ █ █▀█▀▀▀▄█ ▄▄█▀ █ ███ █  
  █ ▀▀▀ █ █▀█▀   ▀▀█▀▀█ █ ▀▀▀ █  
  ▀▀▀▀▀▀▀ █ █ █ █ █ ▀▄▀ ▀▀▀▀▀▀▀  
  ▀ ███▀▀ ▄█ ▀▄▄▄▄▀▀▄▄▄▄███▀▀ ▄  
    █▄█ ▀▀ ▀████▀█▀▀▀▄▄  ▄ ▄ ▄   
  ▄█▀█  ▀█▄ ▄▄▀ ▀█▄███  ▄ ▄▀▀ ▄  
  █▀ █▀▄▀▄▄▄▀▄█ ▄ ▄▀  ██▀▀▀▀▀▄   
  ▄ ██▄ ▀▄▀▀█▄ ▄▄▄▀▀▄▄▄▄▄█▄▀█ ▄  
  █ ▀▄▄▀▀ ▄▄▀▀██▀█▀ ▀ ▄▀ ▀█ ▀▄   
  ▀  ▀  ▀▀▄▄▄▀  ▀█▄▀▀▀█▀▀▀█▄███  
  █▀▀▀▀▀█ ▄▄▀▀▀ ▄ ▄ ▀██ ▀ █▀▀▄▄  
  █ ███ █ ██▀▀▄▄▄▄  ▄ ▀▀▀▀▀▄█ ▀  
  █ ▀▀▀ █ ▀█ █  ▀▀ ▀█▄▄▀█▀██▀█   
  ▀▀▀▀▀▀▀ ▀▀   ▀▀▀▀▀▀▀    ▀▀▀    
                                 
