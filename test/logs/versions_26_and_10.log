                                                                                                                             
  █▀▀▀▀▀█ █▀▄█ ▄▄█▀█ █▄▀ ▀█ ▀█▀ ▀█▀ ▀█▀█▄   ▀█▀█▄   ▀█▀█▄   ▀█▀ ▀█▀█▄   ▀█▀█▄   ▀█▀█▄  █▄   ▀█▀█▄   ▀█▀█▄   ▀█▀▄█▀▄ █▀▀▀▀▀█  
  █ ███ █   █▀▄ ▀▄▄ ▄ █▀ ▀█▄██▀ ▀█▀ ▀█▀██ ▄ ▀█▀██ ▄ ▀█▀██ ▄▄██▀ ▀█▀██ ▄ ▀█▀██ ▄ ▀█▀██ ▄██ ▄ ▀█▀██ ▄ ▀█▀██ ▄ ▀█▀ ▄██ █ ███ █  
  █ ▀▀▀ █ █▀▄█ ▄▄█▀█ █▄▀ ▀██▄▀█▀▀▀█ ▀█▀█▄   ▀█▀█▄   ▀█▀█▄▄█▀▀▀█ ▀█▀█▄   ▀█▀█▄   ▀█▀█▄▄█▀▀▀█ ▀█▀█▄   ▀█▀█▄   ▀█▀▄▄█  █ ▀▀▀ █  
  ▀▀▀▀▀▀▀ █▄▀ █▄▀▄█▄█▄▀ █ ▀ ▀▄█ ▀ █▄▀ ▀ ▀▄█▄▀ ▀ ▀▄█▄▀ ▀ ▀ █ ▀ █▄▀ ▀ ▀▄█▄▀ ▀ ▀▄█▄▀ ▀ ▀ █ ▀ █▄▀ ▀ ▀▄█▄▀ ▀ ▀▄█▄▀ ▀ ▀ ▀ ▀▀▀▀▀▀▀  
  ███ ▄▀▀ ▀██▀▄▄█   ▀▀▄█▀▀  ▄▀▀█▀▀▀█▀ ▀ ▄█▄█▀ ▀ ▄█▄█▀ ▀ ▄██▀█▀▀█▀ ▀ ▄█▄█▀ ▀ ▄█▄█▀ ▀ ▄██▀████▀ ▀ ▄█▄█▀ ▀ ▄█▄█▀ ▀ ▄ ▄██▀▀▄▄▀▀  
  █▀██▄▄▀▀ █▄ █▀ ▄██ ▄ █▀▀    ▀█▀ ▀█▀██   ▀█▀██   ▀█▀██  █▄   ▀█▀ ▀  ███▀ ▀  ███▀ ▀  █▄  ███▀ ▀  ███▀ ▀  ███▀ ▀    █▄ ▄█▄ ▄  
     ▀▀█▀█▀▀▀▀▄▀▀  ██▀▄▄ ▀  ▄ ▀█▀ ▀█▀█▄ ▄ ▀█▀█▄ ▄ ▀█▀█▄ ▄ ▀ ▄ ▀█▀ ▀ ▄█▄█▀ ▀ ▄█▄█▀ ▀ ▄██ ▄█▄█▀ ▀ ▄█▄█▀ ▀ ▄█▄█▀ ▀ ▄ ▄██  ██    
  ▄ ▀▄▄▄▀█▀ █ █▀█▄██ ▄ ▄ ▀    ▀█▀ ▀█▀██   ▀█▀██   ▀█▀██   ▀   ▀█▀ ▀  ███▀ ▀  ███▀ ▀  █▄   ▀█▀ ▀  ███▀ ▀  ███▀ ▀    █▄ ▄█▄ ▄  
  ▀▀ ▄▀█▀▀█▄ ▀▄█   ▀ ▀▄▄█▀  ▄ ▀█▀ ▀█▀█▄ ▄ ▀█▀█▄ ▄ ▀█▀█▄ ▄ ▀ ▄ ▀█▀ ▀ ▄█▄█▀ ▀ ▄█▄█▀ ▀ ▄██ ▄ ▀ ▄ ▀█▀█▄ ▄ ▀█▀█▄ ▄ ▀█▀ ▄██  ██    
  ▀▄▀▄▄▄▀ ▄ ▄ ██▀▄█▄▀▄ ██▀    ▀█▀ ▀█▀██   ▀█▀██   ▀█▀██   ▀   ▀█▀ ▀  ███▀ ▀  ███▀ ▀  █▄   ▀   ▀█▀██   ▀█▀██   ▀█▀  █▄ ▄█▄ ▄  
  ▀▀ ▄▀█▀▄█▄ ▀▄██  ▀ ▀▄██▀  ▄ ▀ ▄ ▀█▀█▄ ▄ ▀█▀█▄ ▄ ▀█▀█▄ ▄ ▀ ▄ ▀█▀ ▀ ▄█▄█▀ ▀ ▄█▄█▀ ▀ ▄██ ▄ ▀ ▄ ▀█▀█▄ ▄ ▀█▀█▄ ▄ ▀▄▀ ▄██  ██▄▄  
  ▀▄▀▄▄▄▀▀█▀█ ██▀▄█▄▀▄ ▀ ▀    ▀   ▀█▀██   ▀█▀██   ▀█▀██   ▀   ▀█▀██   ▀█▀██   ▀█▀██  █▄   ▀   ▀█▀██   ▀█▀██   ▀▀▀  █▄ ▄█▄▄▀  
  ▀▀ ▄▀█▀▄█▄ ▀▄██  ▀ ▀▄██▀  ▄ ▀ ▄ ▀█▀█▄ ▄ ▀█▀█▄ ▄ ▀█▀█▄ ▄ ▀ ▄ ▀█▀█▄ ▄ ▀█▀█▄ ▄ ▀█▀█▄ ▄ ▀ ▄ ▀ ▄ ▀█▀█▄ ▄ ▀█▀█▄ ▄ ▀█▀ ▄▀▀  ██▀   
  ▀▄▀▄▄▄▀▀█▀█ ██▀▄█▄▀▄ ▀ ▀    ▀   ▀█▀██   ▀█▀██   ▀█▀██   ▀   ▀█▀██   ▀█▀██   ▀█▀██   ▀   ▀   ▀█▀██   ▀█▀██   ▀█▀   ▀ ▄█▄ ▄  
  ▀▀ ▄█▀▀▀█▄ ▀▄██  ▀ ▀▄██▀  ▄ █▀▀▀██▀█▄ ▄ ▀█▀█▄ ▄ ▀█▀█▄ ▄ █▀▀▀█ ▄█▄█▀ ▀ ▄█▄█▀ ▀ ▄█▄█▀ █▀▀▀█ ▄ ▀█▀█▄ ▄ ▀█▀█▄ ▄ ▀█▀▄█▀▀▀███▄   
  ▀▄▀▄█ ▀ █▀██ █▀▄▀▄▀█▀▀ ▄   ▀█ ▀ ██▀██   ▀█▀██   ▀█▀██  ▀█ ▀ █  ███▀ ▀  ███▀ ▀  ███▀▀█ ▀ █   ▀█▀██   ▀█▀██   ▀█▀██ ▀ ██▄█▀  
  ▀▀ ▄▀▀▀█▀▄   ███ ▀ █▄██ ▄ ▄ ▀███▀█▀█▄ ▄ ▀█▀█▄ ▄ ▀█▀█▄ ▄ ▀███▀ ▄█▄█▀ ▀ ▄█▄█▀ ▀ ▄█▄█▀ ▀███▀ ▄ ▀█▀█▄ ▄ ▀█▀█▄ ▄ ▀█▀▄▀█▀█████▀  
  ▀▄▀▄█▄▀  ▀█▀▄█▀ █▄▀▀ ▀ ▄█  ▀ █▄█▀█▀██   ▀█▀██   ▀█▀██  ▀ █▄█▀  ███▀ ▀  ███▀ ▀  ███▀▀ █▄█▀  ███▀ ▀  ███▀ ▀  ███▀█   ███▄█▀  
  ▀▀ ▄  ▀█ ▄ █▄██▀▄▀ ▄ ██▀  ▄▀ ███▀█▀█▄ ▄ ▀█▀█▄ ▄ ▀█▀█▄ ▄▀ ███▀ ▄█▄█▀ ▀ ▄█▄█▀ ▀ ▄█▄█▀▀ ███▀ ▄█▄█▀ ▀ ▄█▄█▀ ▀ ▄█▄█▀▄  ██▄▀▀█▀  
  ▀▄▀▄█▄▀  ▀█▀▀█▀██▄▀▄ ▀ ▄▀  ▀ █▄█▀█▀██   ▀█▀██   ▀█▀██  ▀ █▄█▀  ███▀ ▀  ███▀ ▀  ███▀▀ █▄█▀  ███▀ ▀  ███▀ ▀  ███▀ ▄█▀█  ▀█▀  
  ▀▀ ▄  ▀█ ▄ ▀▄███▀▀ ▀▀██▄▄ ▄▀ ███▀ ▄█▄█▀ ▀ ▄█▄█▀ ▀ ▄█▄█▀▀ ███▀ ▄█▄█▀ ▀ ▄█▄█▀ ▀ ▄█▄█▀▀ ███▀ ▄█▄█▀ ▀ ▄█▄█▀ ▀ ▄█▄█▀  █▀▀▀▄▀█▀  
  ▀▄▀▄█▄▀  ▀█▄▀█▀▄█▄▀▀█▀ ▀█  ▀ █▄▀▀  ███▀ ▀  ███▀ ▀  ███▀▀ █▄█▀  ███▀ ▀  ███▀ ▀  ███▀▀ █▄█▀  ███▀ ▀  ███▀ ▀  ███▀█ █▀███▀█▀  
  ▀▀ ▄  ▀█ ▄ ▄▀██  ▀ ▄ ██▀█ ▄▀ ██ ▄ ▄█▄█▀ ▀ ▄█▄█▀ ▀ ▄█▄█▀▀ ███▀ ▄█▄█▀ ▀ ▄█▄█▀ ▀ ▄█▄█▀▀ ███▀ ▄█▄█▀ ▀ ▄█▄█▀ ▀ ▄█▄█▀▄▄█▀█▄▀ █▀  
  ▀▄▀▄█▄▀  ▀█▄▀█▀▄█▄▀▀█▀ ▀█  ▀ █▄    ███▀ ▀  ███▀ ▀  ███▀▀ █▄█▀  ███▀ ▀  ███▀ ▀  ███▀▀ █▄█▀  ███▀ ▀  ███▀ ▀  ███▀▀██▀ ▀ ▀█▀  
  ▀▀ ▄  ▀█ ▄ ▄▀██  ▀ ▄ ██▀█ ▄▀ ██ ▄ ▄█▄█▀ ▀ ▄█▄█▀ ▀ ▄█▄█▀▀ ███▀ ▄█▄█▀ ▀ ▄█▄█▀ ▀ ▄█▄█▀▀ ▀▀█▀ ▄█▄█▀ ▀ ▄█▄█▀ ▀ ▄█▄█▀▀██▀ ▀ ▀█▀  
  ▀▄ ▀█▄▀  ▀█▄▀█▀▄█▄▀▀█▀ ▀█  ▀██▄    ███▀ ▀  ███▀ ▀  ███▀▀ █▄█▀  ███▀ ▀  ███▀ ▀  ███▀▀  ▀█▀  ███▀ ▀  ███▀ ▀  ███▀▀██▀ ▀ ▀█▀  
  ▄██ ▄█▀█ ▄ ▄▀██  ▀ ▄ ██▀██▀▄███ ▄ ▄█▄█▀ ▀ ▄█▄█▀ ▀ ▄█▄█▀▀ ███▀ ▄█▄█▀ ▀ ▄█▄█▀ ▀ ▄█▄█▀▀  ▀█▀ ▄█▄█▀ ▀ ▄█▄█▀ ▀ ▄█▄█▀▀██▀ ▀ ▀█▀  
  ▀▄█▄█▀▀  ▀█▄▀█▀▄█▄▀▀█▀ ▀██▀ ██▄    ███▀ ▀  ███▀ ▀  ███▀▀ █▄▀▀  ███▀ ▀  ███▀ ▀  ███▀▀  ▀█▀  ███▀ ▀  ███▀ ▀  ███▀▀██▀ ▀ ▀█▀  
  ▀▄▀▀█▀▀▀█▄ ▄▀█▀   ▀▄ ██▀██▀ █▀▀▀█ ▄█▄█▀ ▀ ▄█▄█▀ ▀ ▄█▄█▀██▀▀▀█ ▄█▄█▀ ▀ ▄█▄█▀ ▀ ▄█▄█▀██▀▀▀█ ▄█▄█▀ ▀ ▄█▄█▀ ▀ ▄█▄█▀▀█▀▀▀█ ▀█▀  
   ▀▄██ ▀ █  ▄▀█▄▄██ ▀█▄ ▀██▀▄█ ▀ █   ▀█▀██   ▀█▀██   ▀█▀▀█ ▀ █  ███▀ ▀  ███▀ ▀  ███▀▀█ ▀ █  ███▀ ▀  ███▀ ▀  ███▀██ ▀ █ ▀█▀  
  ▄ █▄▀▀▀▀██▀▄▀█▀   █▄ ▄ ▀██▀ ▀▀▀██ ▄ ▀█▀█▄ ▄ ▀█▀█▄ ▄ ▀█▀█▀▀▀██ ▄█▄█▀ ▀ ▄█▄█▀ ▀ ▄█▄█▀█▀█▀▀▀ ▄█▄█▀ ▀ ▄█▄█▀ ▀ ▄█▄█▀▀▀▀▀█▀ ▀█▀  
   ██▀▀▀▀▄██▀▄▀▄ ▄█ █▀█▄ ▀██▀ ▄ ▄█▄   ▀█▀██   ▀█▀██   ▀█▀█▀ ▄█▄  ███▀ ▀  ███▀ ▀  ███▀█▀█▀ ▀  ███▀ ▀  ███▀ ▀  ███▀ ▀ ▀█▀ ▀█▀  
    ▄▀▀▀▀▀██▄▄▀▀█  ▄▀▄  ▀▀██▀    ██ ▄ ▀█▀█▄ ▄ ▀█▀█▄ ▄ ▀█▀▀▀  ██ ▄█▄█▀ ▀ ▄█▄█▀ ▀ ▄█▄█▀█▀█▀ ▀█▀█▄ ▄ ▀█▀█▄ ▄ ▀█▀█▄ ▄ ▀ ▀█▀ ▀█▀  
  ▀ █▀██▀█  ▀▄▀██▄█▄▄▀█▄ ▀██▀ ▄ ▄█▄   ▀█▀██   ▀█▀██   ▀█▀ ▄█▀█▄  ███▀ ▀  ███▀ ▀  ███▀█▀█▀ ▀█▀██   ▀█▀██   ▀█▀██   ▀ ▀█▀ ▀█▀  
    ▄▀▀▀▀█▀▄▀▄▀ █  ▄▄▄ ██▀██▀    ██ ▄ ▀█▀█▄ ▄ ▀█▀█▄ ▄ ▀█▀  █▀██ ▄█▄█▀ ▀ ▄█▄█▀ ▀ ▄█▄█▀█▀█▀ ▀█▀█▄ ▄ ▀█▀█▄ ▄ ▀█▀█▄ ▄ ▀ ▀█▀ ▀▀▀  
  ▀ █▀▀▀▀   ▄▄▀█▀▄███▀█▄█▀██▀ ▄ ▄█▄   ▀█▀██   ▀█▀██   ▀█▀ ▄█▀█▄   ▀█▀██   ▀█▀██   ▀█▀█▀█▀ ▀█▀██   ▀█▀██   ▀█▀██   ▀ ▀█▀ ▀▀▀  
    ▄▀▀ ▀ ▀▄▀▄▀ █  ▄▄▄ ██▀██▀    ██ ▄ ▀█▀█▄ ▄ ▀█▀█▄ ▄ ▀█▀  █▀██ ▄ ▀█▀█▄ ▄ ▀█▀█▄ ▄ ▀█▀█▀█▀███▀█▄ ▄ ▀█▀█▄ ▄ ▀█▀█▄ ▄ ▀ ▀█▀ ▀█▀  
  ▀ █▀▀▀▀   ▄▄▀█▀▄███▀█▄█▀██▀ ▄ ▄█▄   ▀█▀██   ▀█▀██   ▀█▀ ▄█▀█▄   ▀█▀██   ▀█▀██   ▀█▀█▀█▀█▄█▀██   ▀█▀██   ▀█▀██   ▀ ▀█▀ ▀█▀  
    ▄▀▀ ▀▄▄▄▀▄▀ █  ▄▄▄ ██▀██▀    ██ ▄ ▀█▀█▄ ▄ ▀█▀█▄ ▄ ▀█▀  █▀███▀ ▀ ▄█▄█▀ ▀ ▄█▄█▀ ▀ ▄▀▀█▀███▀█▄ ▄ ▀█▀█▄ ▄ ▀█▀█▄ ▄ ▀ ▀█▀ ▀▀▀  
  ▀ █▀▀▀▀ ▀ ▄ ▄█▀▄▀██▄▀▄█▀▄█▀ ▄█▀█▄   ▀█▀██   ▀█▀██   ▀█▀ ▄█▀█▄█▀ ▀  ███▀ ▀  ███▀ ▀   ▄█▀█▄█▀██   ▀█▀██   ▀█▀██   ▀ ▀█▀ ▀ ▄  
    ▄▀▀ ▀██▄▀▀  █▄▀▄▄▀ ██▄ █▀  █▀██ ▄ ▀█▀█▄ ▄ ▀█▀█▄ ▄ ▀█▀  █▀███▀ ▀ ▄█▄█▀ ▀ ▄█▄█▀ ▀ ▄  █▀███▀█▄ ▄ ▀█▀█▄ ▄ ▀█▀█▄ ▄ ▀ ▀█▀ ▀    
  ▀ █▀▀▀▀ ▀ ▄▀▄█▀████▀ ▄████▀ ▄█▀█▄   ▀█▀██   ▀█▀██   ▀█▀ ▄█▀█▄█▀ ▀  ███▀ ▀  ███▀ ▀   ▄█▀█▄█▀ ▀  ███▀ ▀  ███▀ ▀   ▀▄██▀ ▀ ▄  
    ▄▀█▀▀▀█▄▀█  █ █▄▄█ ███ █▀▄█▀▀▀█ ▄ ▀█▀█▄ ▄ ▀█▀█▄ ▄ ▀█▀▄█▀▀▀██▀ ▀ ▄█▄█▀ ▀ ▄█▄█▀ ▀ ▄▄█▀▀▀██▀ ▀ ▄█▄█▀ ▀ ▄█▄█▀ ▀ ▄ █▀▀▀█▄█    
  ▀ █▀█ ▀ █ ▄▄ █▀▄ ██ █▄██▀█▀▀█ ▀ █   ▀█▀██   ▀█▀██   ▀█▀▀█ ▀ ██▀ ▀  ███▀ ▀  ███▀ ▀  ▀█ ▀ ██▀ ▀  ███▀ ▀  ███▀ ▀  ▀█ ▀ ██▄ ▄  
    ▄▀▀█▀▀▀▄▀▀▀ █ ▀▄▄█▀██▄▄█▀▄▀▀▀▀▀█▀ ▀ ▄█▄█▀ ▀ ▄█▄█▀ ▀ ▄▄▀▀▀▀▀█▀ ▀ ▄█▄█▀ ▀ ▄█▄█▀ ▀ ▄▄▀▀▀▀▀█▀ ▀ ▄█▄█▀ ▀ ▄█▄█▀ ▀ ▄ ▀▀█▀▀██    
  ▀ █▀▀▀▀▄  ▄▀▀█▀▄ ███▄▄████▀▄  ▀ ▄█▀ ▀  ███▀ ▀  ███▀ ▀  ▄  ▀ ▄█▀ ▀  ███▀ ▀  ███▀ ▀  ▄  ▀ ▄█▀ ▀  ███▀ ▀  ███▀ ▀  ██   ▀▄  ▄  
    ▄▀▀█▀▀▀▄▀██ █▀▄▄▄▄▄██ ██▀█  ▀  █▀ ▀ ▄█▄█▀ ▀ ▄█▄█▀ ▀ ▄█  ▀  █▀ ▀ ▄█▄█▀ ▀ ▄█▄█▀ ▀ ▄█  ▀  █▀ ▀ ▄█▄█▀ ▀ ▄█▄█▀ ▀ ▄█▀█▀ ▀█▄    
  ▀ █▀▀▀▀▄  ▄▀▀█▀▄ ███▄▄████▀▄  ▀ ▄█▀ ▀  ███▀ ▀  ███▀ ▀  ▄  ▀ ▄█▀ ▀  ███▀ ▀  ███▀ ▀  ▄  ▀ ▄█▀ ▀  ███▀ ▀  ███▀ ▀  ▀ ▄█ ▀█▄ ▄  
    ▄▀▀█▀▀▀▄▀██ █▀▄▄▄▄▄██ ██▀█  ▀  █▀ ▀ ▄█▄█▀ ▀ ▄█▄█▀ ▀ ▄█  ▀  █▀ ▀ ▄█▄█▀ ▀ ▄█▄█▀ ▀ ▄█  ▀  █▀ ▀ ▄█▄█▀ ▀ ▄█▄█▀ ▀ ▄▀  ▄▀ ██    
  ▀ ▄ ▀▀▀▄  ▄▀▀█▀▄ ███▄▄████▀▄  ▀ ▄█▀ ▀  ███▀ ▀  ███▀ ▀  ▄  ▀ ▄█▀ ▀  ███▀ ▀  ███▀ ▀  ▄  ▀ ▄█▀ ▀  ███▀ ▀  ███▀ ▀  ▀█  ▄▄█▄ ▄  
  ▄▀▀▄▀█▀▀▀▄▀██ █▀▄▄▄▄▄██ █ ▄█  ▀▄ █▀ ▀ ▄█▄█▀ ▀ ▄█▄█▀ ▀ ▄█  ▀  █▀ ▀ ▄█▄█▀ ▀ ▄█▄█▀ ▀ ▄█  ▀  █▀ ▀ ▄█▄█▀ ▀ ▄█▄█▀ ▀ ▄▄█ ▄ ▀██    
   ▄▀ ▀▀▀▄  ▄▀▀█▀▄ ███▄▄███  ▄▄ ▀█▀█▀ ▀  ███▀ ▀  ███▀ ▀  ▄  ▀ ▄█▀ ▀  ███▀ ▀  ███▀ ▀  ▄  ▀ ▄█▀ ▀  ███▀ ▀  ███▀ ▀   █   ▀█▄ ▄  
  ▄▀ ▄▀█▀▀▀ ▀██▀ ▀▄██▄▄ ▀ █ ▄▀█ ▀█▀█▀ ▀ ▄█▄█▀ ▀ ▄█▄█▀ ▀ ▄█  ▀  █▀ ▀ ▄█▄█▀ ▀ ▄█▄█▀ ▀ ▄█  ▀  █▀ ▀ ▄█▄█▀ ▀ ▄█▄█▀ ▀ ▄▄█ ▄████    
  ▀ ▄▀▀▀▀▄ █ ▀▀█▄▄ █ █▄▄ ██  ▀█ ▀█▀█▀██   ▀█▀██   ▀█▀██  ▄  ▀ ▄█▀ ▀  ███▀ ▀  ███▀ ▀  ▄ ▄█ ▄█▀ ▀  ███▀ ▀  ███▀ ▀   █  █▄█▄ ▄  
  ▀▀  ▀█▀▀▀█▄███▀▀▄█▀▄▄▀  ██▀▀█ ▀█▀█▀█▄ ▄ ▀█▀█▄ ▄ ▀█▀█▄ ▄█  ▀  █▀ ▀ ▄█▄█▀ ▀ ▄█▄█▀ ▀ ▄█ █▄  █▀ ▀ ▄█▄█▀ ▀ ▄█▄█▀ ▀ ▄▄█ ▄████    
  █▀▄█▄█▀▄ █ ▀▀██▄ ▄▀█▄  ███▀▀█ ▀█▀█▀██   ▀█▀██   ▀█▀██  ▄  ▀ ▄█▀ ▀  ███▀ ▀  ███▀ ▀  ▄ ██ ▄█▀ ▀  ███▀ ▀  ███▀ ▀   █  █▄█▄ ▄  
   ▀▀▀  ▀▀██▀██▀▄▀▄ █▄▄   █▄▄▀█▀▀▀██▀█▄ ▄ ▀█▀█▄ ▄ ▀█▀█▄ ▄██▀▀▀██▀ ▀ ▄█▄█▀ ▀ ▄█▄█▀ ▀ ▄██▀▀▀█ ▄ ▀█▀█▄ ▄ ▀█▀█▄ ▄ ▀█▀ █▀▀▀███    
  █▀▀▀▀▀█ ▄▄▄▀▀ ▄▄ ▀██▄ ▄██████ ▀ ██▀██   ▀█▀██   ▀█▀██   █ ▀ ██▀ ▀  ███▀ ▀  ███▀ ▀   █ ▀ █   ▀█▀██   ▀█▀██   ▀█▀▄█ ▀ ██▄ ▄  
  █ ███ █  ▀▀██  ▀▄▀▄▄▄▄▄ ██ ▀▀█▀▀▀█▀█▄ ▄ ▀█▀█▄ ▄ ▀█▀█▄ ▄▄██▀███▀ ▀ ▄█▄█▀ ▀ ▄█▄█▀ ▀ ▄▄█▀███ ▄ ▀█▀█▄ ▄ ▀█▀█▄ ▄ ▀█▀ ▀██▀▀██    
  █ ▀▀▀ █ █▄█▀▀▀▀▄ ▄██▄ ▄██   ▀█▀ ▀█▀██   ▀█▀██   ▀█▀██   ▀█▀ ▀█▀██   ▀█▀██   ▀█▀██  ██  ██   ▀█▀██   ▀█▀██   ▀█▀ ▄█▄ ▄█▄▀▀  
  ▀▀▀▀▀▀▀ ▀▀▀▀▀  ▀ ▀      ▀▀  ▀▀▀ ▀▀▀▀    ▀▀▀▀    ▀▀▀▀    ▀▀▀ ▀▀▀▀    ▀▀▀▀    ▀▀▀▀   ▀   ▀    ▀▀▀▀    ▀▀▀▀    ▀▀▀  ▀▀  ▀▀ ▀  
                                                                                                                             
next
                                                             
  █▀▀▀▀▀█ ▀██ █▄█▄▄▄▄▄▄█▀█▀▄  █▀ ▄ ▄▄  █▀ ▀▄▄███▀█  █▀▀▀▀▀█  
  █ ███ █ ▀█▄▀▄▀▄▄▀█ ▀▄█▀██▄ █ ▄▄▀▄▄▀█ ▀▀█ ▄██▄▀▀█  █ ███ █  
  █ ▀▀▀ █ ▀▀▄█▀ ▀██▀  ▀▀█▄  █▀▀▀██▀ ▀▀ ▀▀██▄██ █▄▀  █ ▀▀▀ █  
  ▀▀▀▀▀▀▀ █▄▀▄▀ █ █ █ █▄█▄█ █ ▀ █ █▄▀ █▄█▄▀▄▀ ▀ ▀ █ ▀▀▀▀▀▀▀  
   ▄ ▄▄▀▀▄▄  ▀▀█  ▀▀▀  ▄▀▄  ██▀█▀ ▄▀██▀▄▀█▄▄ ▀▀ ▄▄▀ ▀▄█▄▀▄█  
   ▀██▄ ▀█▀  █▄█▀██▄█▀▄ ▄ ▄▄▄▀▀▄█ █▄█    ▀  █▀▀▄ ▄ ▀ ██▄ ▄   
   ▄ █ ▀▀  ▄▀██▀█▀▄▄ ▀█ ▄▄▀▄ ▄▄   ▀█▄█ █  ▄ █ ▄▀▀ █ ▀█ ▀█▀▀  
  ▄ █▄ ▀▀▀▄█▄█   ▀█▀▄  ▀█▀  ██▀▄▄ ▄▀▄ ▄▀ ▄██▀██▀▀▀██  ▄▀█ ▄  
   █  ▀ ▀▄ █   ▄▀▀█ ██  ██▀█▄ ▄ ▄██▀ █▀ ▀ ▀▄ ▄ ▀ ▄▀▄█ ██▀▀▀  
  █▀▄▄█▄▀▄ ▀█▀ ▀█▀ ▄█▀▄▀   █ ▀█▄▄   ██▄ ▀ ▀▀█▀▀▄██ ▀▀  █ ▀▀  
   ▄███ ▀▄▀ ▄█ ▄█▄▄▀ ██ ▀▀▀▄▄ ▄ ▄█▀█ █ ▀▄▀▄▀█▀▀█▀▀█▀▄ ▀▄▀ ▄  
  ▀▄▀▄▄▄▀▀█ ▀ █▀█ █▀   █  █ ▀██▀ ██ ▀███▄█ ▀██▀▀ ▀██▄▄▀▄ ▄   
   ▀▄▀██▀█  █▀ ▄▄ ▀█ ▄█▄▄█▀▄▀ █ █▄▄▀▀ ▀█▄█▀ ██▀ ▀▀▀█▄█▀█▀█▀  
  ██  █▀▀▀█▀ ▀█▄█▀▄███▄▄▄ ▀▄█▀▀▀█ ▀▄ █▀ ▄█▄██ ▄▄  █▀▀▀█▀█▄▄  
  █▀███ ▀ █  ▀██▀▄ ▀ ▄▀▄ ▀▀▀█ ▀ █ █▀ ▀▄▀ █ ▀ ▀█████ ▀ █ █▄   
  █ ▄▄█▀▀▀█▀█▄ ▀█ ▄▀ █  █▀█ █▀▀▀▀▄██▄▀█▄█▀▀█ ▄ ▀▀▄█▀▀▀▀  █▀  
  ▀ █  ▀▀▀▄▀▄▀██▀▀ ▀ ▄█▄█▀ ▄▀▀▀▄ █▀▀▄ █▄▀ ▀▀██▄ ▄  ▄▄█  █ ▄  
  ██▀▄▀█▀▄ ▀▄█ ▄▄▄▄  ▄▀▀▀▄ ▀▄▀▄▄▄▄▀█▀▀▄  ▄▀▄▀ █▄▄ ▀▄ ██ █▀█  
  █  ▀▄█▀ ▄▀▀▄▀██    █▄ ▄▀█▀▄▀██▄▄  ▄▀█ ▀█▀█  ▀█▄▄▀█▀ ▀█▀▄   
  ▀▀█▄▀█▀█ ▄█ ▀  ▀█▀▀▄▀▄█▀█▄▀█▄ ▀█▄▄▄█ ▀▄▀▄ ████ ▀▀▄▄ ▄▄ ▄▄  
    ▀▀▄ ▀▀█▄▀█ ▄▄ █▀▀▄█▄█ ▄█▀█ ▀█▄█  ▀▀▀  █▀█▄ ███▀▄▄█▄ █    
  ▀  ▄ ▀▀▄█ █████ ██▄██▀ ▀▄  ██  ▀ ▀ █▀▄█▄ ▄▀█▀▀▀ ▄ ██▄ █ ▄  
    ▀▄▀▄▀ ▀▀▀█▀▄ ▀██▄▄▀ ▀▄█▄█ █ █   █ █▄▀█▄▄ ▄▄▀▄ ▄▄▀ ▄█▀██  
  █▄█▄▄▀▀▀ ▀█ ▀▄ ▄▄  ▄█▀▄██ ▀█▀▄▄█▄▀▄▄ ▄▄█  █  ▄  ▀█▀▀▄▄ ██  
        ▀ █▀   ▄ ▀ ▄▀▀  █████▀▀▀██▄▄  ▀█▄▀▀ █ ▄ ▀ █▀▀▀█▀█▀   
  █▀▀▀▀▀█ ▄█▄▀ ▄▄▄   ▀ ▀ ██▄█ ▀ ██▀▀▀ █ ▄▀██▀██ ▄██ ▀ █▀█▄▄  
  █ ███ █  ▀█ ██▀▄▄█▄   ▄▀▀▄▀████▄█▀ ▄▄ ▄▀█▄ ▄   ████▀▀▀█▀▀  
  █ ▀▀▀ █  ▀▀▄▀ ▀▀▄▀▀▄█▀█▀▄ ▄▀██▀ ▄▀▄█▄█▄▀▀█▀▀▀▄████▄ ▄ █▀█  
  ▀▀▀▀▀▀▀   ▀▀▀▀ ▀▀▀ ▀    ▀ ▀    ▀  ▀ ▀   ▀  ▀▀▀▀ ▀    ▀▀    
                                                             
