start
                                         
  █▀▀▀▀▀█ ▄ █ ▀▄█▄▄▀▄▀▄█▀▀▀ ▀▄▀ █▀▀▀▀▀█  
  █ ███ █ ▄▄▄ █▄ █ ▄█ █▀▀ ▀▄▄ ▀ █ ███ █  
  █ ▀▀▀ █ ▄█ ▄▄▄▀▄█ ▄▀ ██▀█  ▄▄ █ ▀▀▀ █  
  ▀▀▀▀▀▀▀ ▀▄█▄▀ █▄█ █ ▀▄█ ▀ █▄█ ▀▀▀▀▀▀▀  
  █▀███ ▀▀▀█▄▀▄▀▄▀█▀▀▄▀▄▄▄▄██▀▄█ ▀ █ █   
  ▀▀▀▀██▀█▀▄▄ ▄  █▄▀█ █▄▄   ▄█▄▄█  ▄  █  
  ██ ▀▀█▀██▀  ▀▀▄▄▄  ▄▀▄▄▄▄▀▄ ▄▄▀▀▀▄▀▄▀  
     ▀▄ ▀▀█▄▀█▀ ▀█  █ ▄█  ▀  █ ██  █  ▀  
     ▄▀█▀ ▄▀▄▀▄ ▀▀   █ ▄▄▄▄▀▄▀█▀▀▀▀▄▀▄▀  
  ▄▄▀   ▀  █▄ ▄▀ █▀ ▄▄ ▄▄ █ ▄██▄▀█▀▄  █  
  ▄██▄  ▀█    ▀▀▄  ▀▀▄▀ ▄▄▄▀▄ ▄▀▀▀▀▄▀▄▀  
  ▀▄▀▄ ▄▀▄▄ ██▀ ▄ ▀   ▀█▄▄█  █▀█  ▀█  █  
  ▄█ ▀▀ ▀▀ ▄▀▀▄▀▄█▄█▀▄▀▄▄▄▄▀▄▀▄▀▀▀▀▄▀▄▀  
  █ ▄▄▀▀▀▀█ ▀ ▄▀▀ ▄ ▀ █▄█   ▀█ █▄▄▀█▀ █  
  ▀   ▀ ▀▀█▄█ ▀▀▄▀▄▀▀▄▀ ▄▄▄▀▄ █▀▀▀█▄▀▄▀  
  █▀▀▀▀▀█ ▀ ▄█▀▀ █▀ █  █  ▄ ▀ █ ▀ █▄  ▀  
  █ ███ █ █▀▀▀▄▄ ▀▄█▀▄▀▄▄▄▄▀▄▀▀▀███▄▀█▄  
  █ ▀▀▀ █ █▄▄ ▄█▀▀▀ █ ▄██ ▄▀█▄▄▄  ▄█▀▀█  
  ▀▀▀▀▀▀▀ ▀▀  ▀ ▀▀    ▀    ▀        ▀▀▀  
                                         
next
                             
  █▀▀▀▀▀█ █▀▀█  █   █▀▀▀▀▀█  
  █ ███ █  ▀ ▄ ██▀█ █ ███ █  
  █ ▀▀▀ █ █▄▄▀▀▀█ ▄ █ ▀▀▀ █  
  ▀▀▀▀▀▀▀ █▄▀▄▀ █ █ ▀▀▀▀▀▀▀  
  █▀▀▄ █▀ ▀▀ █ ▄▀▄█▀██▀▄ ██  
  ▄▀█ ██▀▄ ▀█▀█  ▀ █▀▀▀█▀ ▀  
   ███▄█▀ ▀███   ██▄█▄   ▄█  
  ▀▀ █▄ ▀██ ██▄ █▀▀█ ▄▄█▀ ▀  
  ▀▀  ▀ ▀ ▄▄▄▄▀▄ ▄█▀▀▀█  ▀▄  
  █▀▀▀▀▀█ ▄ ▀█  ▄▄█ ▀ █   ▀  
  █ ███ █  ▀ ██▄ █▀▀▀▀█ ▄▄   
  █ ▀▀▀ █ █▄██▄▀▄ ██▄██▀ ▀▀  
  ▀▀▀▀▀▀▀ ▀▀▀ ▀ ▀ ▀▀   ▀  ▀  
                             
next
                                         
  █▀▀▀▀▀█  ▄█▀██▄ █ ▄ █▀  ▀▀    █▀▀▀▀▀█  
  █ ███ █ ▄   ▀▄▄▀▄▄█ ▀██ ▀▄ ▄█ █ ███ █  
  █ ▀▀▀ █ ▀▀ ▀█ ▀ █ ▄▀ ▀█▀█   ▄ █ ▀▀▀ █  
  ▀▀▀▀▀▀▀ ▀ █ █ ▀ █ █ ▀ █ ▀ █ █ ▀▀▀▀▀▀▀  
  ██▄▄ ▀▀▀▄█ ▄▄▀ █▀▀▀▄█  ▄▄█▀█ ▄  █▀▄▄   
  ▀ ▀▀▀▄▀▄ ▀█ █  ▀▄▀█ █ ▄   ▄▀▄▄█     █  
  ▀ ▄█ █▀▄▄▀▄█▄ █ █▀ █  ██▄ █▄██▀    █▀  
  ▄▄█▄ █▀  █▄ █▀█▀▄ █▄ ▀▄ ▀ ▄▀▄██ ▄▀▄ ▀  
  ▄▀ ▀ █▀▀▄  ▄▄▄▀█   █  ▄▄▄▀▄██▀▀▀▀ ▀▄▀  
  █▀▀ ▄ ▀█▄ █▀▀▀ ▀ ▀▄█▀ █▀█▀█▀▄█▀▄  ▀▀█  
  █▄▄  ▄▀█▀ ▄▄▄██▄▄▀▀▄█▄ ▄▄▀ ▄ ▀▀▀█ █▄▀  
  ▄█▀██ ▀▄▄█  █ ▄▄▀   ▀▀▄▄█  ▀▀█  ▀▀  █  
  █▀██▄█▀██▀▄█▄ ▄▀█▄▀█  ██▄ ███ ▀    █▀  
  █ ▄  ▀▀▀██▄▄▄▀ ▄  ▀ ▀ ▀   █▀▄█▄▄█▀█ █  
  ▀ ▀▀▀ ▀▀▄ ▄▄▄▀▀█▄▀▀▄▀▄▄▄▄▀▄▄█▀▀▀█ ▀▄▀  
  █▀▀▀▀▀█ █▀▀█▀ ▀▀ ▀█▀▀▀▀▀▄▀ ▄█ ▀ █ ▀▀█  
  █ ███ █  ▀▄▄▄███ █▀▄█  ▄▄▀ ██▀██▀ █    
  █ ▀▀▀ █ ▄▄▀ ▄▀██▀ █ ▄▀█ ▄▀█ ▄▄  ▄▀▀▀█  
  ▀▀▀▀▀▀▀ ▀ ▀▀▀  ▀▀▀ ▀  ▀▀  ▀ ▀▀ ▀▀   ▀  
                                         
