scan to pay
[25C
  █▀▀▀▀▀█ ██▄▀█ █▀▀▀▀▀█  
  █ ███ █ ▄ ▄[3C█ ███ █  
  █ ▀▀▀ █  ███▄ █ ▀▀▀ █  
  ▀▀▀▀▀▀▀ █ ▀▄█ ▀▀▀▀▀▀▀  
  █▄▀█ ▀▀█  █▀█▄▀ ▄▀▄▀▀  
  ▄▄▀▄ ▀▀[3C█▀▄█▀  ▄ █▀  
[3C▀[4C▀ ▄▄  ▀▀█ ███▄▄  
  █▀▀▀▀▀█ █  █▄▀ ▄█▀▄▄[3C
  █ ███ █ ▄ ▀▄ ▄ ▄ ▀▀█[3C
  █ ▀▀▀ █ ▀█ ▀▀▄▄█ ▄▀ ▄  
  ▀▀▀▀▀▀▀ ▀▀▀▀ ▀  ▀▀▀[4C
[25C
