start
                         
  █▀▀▀▀▀█  ▄▄▄█ █▀▀▀▀▀█  
  █ ███ █ █▀█ █ █ ███ █  
  █ ▀▀▀ █ █▀ ▀█ █ ▀▀▀ █  
  ▀▀▀▀▀▀▀ █ ▀▄█ ▀▀▀▀▀▀▀  
  ▀▄████▀▄▄ ▄ █ ▀█▀█▀▄▄  
  ▄█▀▀▀▄▀  ▄ ▀ ▀ ▄█  ▀▀  
  ▀ ▀  ▀▀▀█ ▄█▄█▄ ▀  ▀█  
  █▀▀▀▀▀█ ▄█▄▄█▄█▀   ▀▄  
  █ ███ █ ███ █  █  █    
  █ ▀▀▀ █ ▀▄▀▀ ▀ ▄█ █    
  ▀▀▀▀▀▀▀ ▀ ▀▀ ▀  ▀ ▀ ▀  
                         
retry
                             
  █▀▀▀▀▀█ █▀▀█  █   █▀▀▀▀▀█  
  █ ███ █  ▀ ▄ ██▀█ █ ███ █  
  █ ▀▀▀ █ █▄▄▀▀▀█ ▄ █ ▀▀▀ █  
  ▀▀▀▀▀▀▀ █▄▀▄▀ █ █ ▀▀▀▀▀▀▀  
  █▀▀▄ █▀ ▀▀ █ ▄▀▄█▀██▀▄ ██  
  ▄▀█ ██▀▄ ▀█▀█  ▀ █▀▀▀█▀ ▀  
   ███▄█▀ ▀███   ██▄█▄   ▄█  
  ▀▀ █▄ ▀██ ██▄ █▀▀█ ▄▄█▀ ▀  
  ▀▀  ▀ ▀ ▄▄▄▄▀▄ ▄█▀▀▀█  ▀▄  
  █▀▀▀▀▀█ ▄ ▀█  ▄▄█ ▀ █   ▀  
  █ ███ █  ▀ ██▄ █▀▀▀▀█ ▄▄   
  █ ▀▀▀ █ █▄██▄▀▄ ██▄██▀ ▀▀  
  ▀▀▀▀▀▀▀ ▀▀▀ ▀ ▀ ▀▀   ▀  ▀  
                             
again
                         
  █▀▀▀▀▀█ ██▄▀█ █▀▀▀▀▀█  
  █ ███ █ ▄ ▄   █ ███ █  
  █ ▀▀▀ █  ███▄ █ ▀▀▀ █  
  ▀▀▀▀▀▀▀ █ ▀▄█ ▀▀▀▀▀▀▀  
  █▄▀█ ▀▀█  █▀█▄█ ▄▀ ▀▀  
  ▄▄▀▄ ▀▀   █▀▄█▀  ▄ █▀  
   ▀    ▀ ▄▄  ▀▀▀ ▄█▀▄█  
  █▀▀▀▀▀█ █  █▄▀ ▄█▀▄▄   
  █ ███ █ ▄ ▀▄ ▄▄▄▀▀██▀  
  █ ▀▀▀ █ ▀█ ▀▀▄▄█ ▄▀ ▄  
  ▀▀▀▀▀▀▀ ▀▀▀▀ ▀   ▀▀ ▀  
                         
