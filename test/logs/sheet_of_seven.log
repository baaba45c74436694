start
  █▀▀▀▀▀█ ▀▀▀█▀ █▀▀ █▀▀▀▀▀█            █▀▀▀▀▀█ ▀█▄▄▀▀ ██ ▄██▄▄██  █▄█▀▄ ▀▀▀▄▀▄  ▄▀  ▀▄ █            █▀▀▀▀▀█ █ ▄▀█▄▄ █▀█▄  █▀▀▀▀▀█
  █ ███ █ █  █▀█▄▄  █ ███ █            █ ███ █ █  ▀▀█ ▀  ▄ ▄▄▄▀  ▄▄ ▄██▀▀▀▄▄ █▄▄▀  █▀▀▄▄            █ ███ █ ▄ ▀ ▄ █  ▄█▀█ █ ███ █
  █ ▀▀▀ █  ▄  ▄█ ▀  █ ▀▀▀ █            █ ▀▀▀ █ ▀▀▄  █▄▄▀  ▀▀▀█▀▀▀██▀▀▀▄  █▄▄▀  █▀▀▀█ ▄██            █ ▀▀▀ █ █ ███▄█▀  ▀█▀ █ ▀▀▀ █
  ▀▀▀▀▀▀▀ ▀▄█ ▀ █▄▀ ▀▀▀▀▀▀▀            ▀▀▀▀▀▀▀ ▄▄▄█ ▀ ▀  █▄▄▀█ ▀ ██▀▀▄▄█ ▀ ▀  ██ ▀ █▀  █            ▀▀▀▀▀▀▀ ▀▄▀▄▀ ▀▄▀▄█ ▀ ▀▀▀▀▀▀▀
  █  ▄▄▄ ▀▄▄█▀  █ ▀█▀▄ ▀██▄            ▀██▄  ▀█▀▀▀▄  █▄▄▀  ▀▀▀█▀█▀█▄▄▀  ▄▀▀█ ▀██▀▀██▄█ ▀             ▄▄▀  ▀   █▄█▄▄█ ▀█▄▀  █▀█ ▀█
  ▄▀▀▀██▀ ▀ ▀▀  ▀▄▄▀▀▄▀▄ █             ▄▀ ▄ █▀▀  █▄▄▀ █ ▀ ▄██▀▄▄▀  █▄▄▄██▀▀▀▄▄ █▄▄▀  █▀▀            ▀███▀▄▀▀▄ ▀▄▄▄█▄██▄█▄▄ ▀▀▄█▄
  ██▄█  █ ▀█▄█▄▀  ▀█▀▄█   █             ▀▄▀  ▀  █▄ ▄██▀▀▀▄  █▄▄▀  ▀▀▀▄▄█ ▀▄▀  █▄▄▀▄█ ▀ ▄              ▄▀ ▄▀ █▄▀█▄██▀▀▀█ █▄██ █▀▄█
  ▄▄▀  ██ █▀█▀▀█ ▀█ ▀▀██▀▄█            ▀ ▄██▀▀ █▄▄▀  █▀▀▄▄█ ▀ ▀  █▄▄▀ █ ▀ ▄██▀▄▄▀  █▄▄▄█            ▀▄█▄█▀▀██▄▀▄█▀██  █▀▄█▄▀▀█ █▄
  ▀ ▀▄█▀▀▀█▀█▄▄█  ▄ ▀▀  ▀              ▀▄  █▄▀█▄▄▀▄█ ▀ ▄███▄▄▀  █▄ ▄██▀▀▀▄  █▄▄▀  ▀▀▀▄▄█            ▀▄ ▀▄█▀ ▀▀▄█▀█▄▀ ▄▀▄▀█▀▄█  ▀█
  ▀▀█ █ ▀ █ ▄▀▀█▀█▀ █▀▀▀▀▀█            ▄▄█ ▀ ▀▄▄▀  █▄▄▄██▀▀▀▄▄ █▄▄▀  █▀▀▄▄█ ▀ ▀  █▄▄▀ █             ▀ ▀ ▀█▀ █ █▀▄▄▀▀  ▄███  ▄▄▄█▀
  ▄▀██▀▀▀▀▀▀  ▀▀▀▄▄ █ ███ █            ███▄▄▀▀▄▀  ▀▀▀▄▄█ ▀▄▀  █▄▄▀▄█ ▀ ▄███▄▄▀  █▄ ▄██▀▀            ▀  ▀ ▀▀ ▄▄▀▄█▀ ▀█▀█▀█▀▀▀█▄▄▀▀
  ▀ ▀▀█ ▀█▀▀ ▄▄▄ ██ █ ▀▀▀ █            █▀▀▀█▀▀▀██▀▄▄▀  █▄▄▄███▀▀▀█ ▄██▀▄▄▀  █▄▄█▀▀▀██ ▀             █▀▀▀▀▀█   ▄ █▀ █▀▄ ██ ▀ ███
  ▀▀▀▀▀ ▀ ▀▀▀ ▀ ▀   ▀▀▀▀▀▀▀             ▀ ▄█ ▀ █ ▀▄▀  █▄▄▀▄█ █ ▀ █▄▄█ ▀▄▀  █▄▄▀█ ▀ █▀▀▀▄            █ ███ █ ▄ █ █▀███ █▄▀▀▀▀█▀ ▄█
                                       ▀ ▀ ▀▀▀▀█▄▄▀ █ ▀ ▄██▀▄▀██▀▀█  ▄█▄ ▀█▀▄ ▄▀▀▀▀▀  █▄            █ ▀▀▀ █  ▄▀▄▄▄ █▄█   ▄▀▀▀█ ▄▀
                                        █▄▄▀ ▀▀▄█ ▀ ▄███▄▄▀  █▄ ▄██▀▀▀▄  █▄▄▀  ▀▀▀▄▄█ ▀▄            ▀▀▀▀▀▀▀  ▀  ▀ ▀▀▀▀ ▀▀▀ ▀▀ ▀▀
                                       █▀▀▄▄█▀██▀▄▄▀  █▄▄▄██▀▀▀▄▄ █▄▄▀  █▀▀▄▄█ ▀ ▀  █▄▄▀
                                       ▄▄▀  █▀ ▀▀▀▄▄█ ▀▄▀  █▄▄▀▄█ ▀ ▄███▄▄▀  █▄ ▄██▀▀▀▄
                                       ▄▄██▀▀▀ ▀ ▀  █▄▄▀ █ ▀ ▄██▀▄▄▀  █▄▄▄██▀▀▀▄▄ █▄▄▀
                                       ▄█ ▀▄█▀ ▀█▀ ▀ ▄▀██▄ ▄ ▀▀█  ██▀▄▄  ▀▄█▄▄▀▄█ ▀ ▄███
                                       ▀▀▀▀▀▀▀█ █▄ ▀██ ██ █▀▄▀█▄     ▀▀█▀▄▀▄▄ █  ▄▄ ███▀
                                       ▀ ▀▀▀ ▀ ▀██ █▀▀█▀▄▄█▀██▀▀▀█▄ ▄▄▀▄█ ███▄▀█▀   ▀▀▀▀
                                       █▀▀▀▀▀█ ▀ █▄█▄▀▄█ █▄█ █ ▀ █▄▀ █ ▀ ▀ █ █ ▀ █▀▀▀▀▀█
                                       █ ███ █ ▄▀▀▄ ██▀▀ ▄ ▀ ██▀▀█ ▀   █▄█▀▀▄ ▄  █ ███ █
                                       █ ▀▀▀ █ █ ▄  ▀█ ▄ █▄▀ █ ▄▄ █ ▀█▀█▄▀ ▀▄▄██ █ ▀▀▀ █
                                       ▀▀▀▀▀▀▀ ▀ ▀ ▀ ▀▀▀▀▀ ▀  ▀▀  ▀▀       ▀▀  ▀ ▀▀▀▀▀▀▀


  █▀▀▀▀▀█ ▄█  █ ▀█▀▄▄█▀█▄▄▄▀▀█ ▄▄▀█ █▀▀▀▀▀█            █▀▀▀▀▀█ █▄ ▄ █▄▄▄ █▀█▄ ▄  █▀█   ▄
  █ ███ █ ██▀ █  █▀ ▀ ▀▄▀▄▀▀ ▄▄ █▀▀ █ ███ █            █ ███ █ ▀▄ ▄▀▀█▀█▀▀▀▄▄ ▄▀▀█▀█▄ ▄▀
  █ ▀▀▀ █ █▀▄ ▀▄▀██ ██▀▄▀▄▀  ▀█▄██  █ ▀▀▀ █            █ ▀▀▀ █ ▄▄ ▄ ▄ ▄▄▀█▀ ▄ ▄█▀▀▀█▀▄ █
  ▀▀▀▀▀▀▀ ▀ █▄▀ ▀ ▀▄█▄█▄█▄█▄█ ▀▄▀▄█ ▀▀▀▀▀▀▀            ▀▀▀▀▀▀▀ ███▀█  ▄ ▄█▀█ ▄██ ▀ █ █ ▄
  ▄▄▀  ▀▀█▀▀▀▀▄█▄▄▀▄  ▀▄ ███ ▀█▀   █ ▀▀▀▀▀              █▄█ █▀▄▄▀ ▀▀ █▄█▀ █ ▀ ▀▀▀▀██ ▄█▀
   ▄▄ █▀▀  █ █ ▄ █ █▀  ██▀█▀▀▄█▀█▀  ▄ ▀▀▀ ▄            ▄▄█▄▀▀▀ █▄▄█▄█▄█▄▀▀ █▄▄█▄▀▀ █ █▄▀
   ▀▄▀▀▄▀▀▄▄▄█▄ █▄█▀ ▀█▀ ▄▀ █ ███▀   ██  ▄             ▄▄▄   ▀█ ▀▀    █ ▀█▄▄▀▀█ █ ▀▄▀▀█
  ▀██▄▀ ▀ ▀█▀█▀█▄ ██▀██▄▄▀▀ ▀▄█▄ ▀ ███▄ ▀█▀            ▄▀▀█▄ ▀ ██▀▀█▄█▀█▀▀  ▄█▄▀ ▀   █▄█
  ▄█▄▀▀▀▀█▀▀▄█▀▄ ▄███  ▄▀▄█▄▄  ▀ ▀███  ▄█▀▀            ▀▄█▄▀▄▀▄  ▄ ▄▀▄▄ ▀▄█  ▀ ▄ ▀▄  ▀ █
  ▀▀▀▄█ ▀▄▄█ ▀▄▄ ▄██▀█████ ▀▀▀ ▀█▄██▀ ██▄ ▄            ▀▀  ▄ ▀▀▀ ▀  ▄▄▀ ▀█▄█▄  █▀█▄█▄
  ██▀██▄▀▄█ ▄▄▄ █▄█▀ ▀██ ▄▀ █▀█▀█  █▀ ▀▀▀▄▄             ▀█▀ ▄▀ ▄  ██ ▄ ▄   ▄█▀ ▀█▄ ▄█▀
  ▄▀▀ ▀▄▀▀█▄ █▀   ██ ██▄▄▀▀ ▀▄█▀█▀  ▄ ▀ ▀ █            ▀▀ █▀ ▀   ▀ ██▄▀▄█ ██▄██ ▄ ██   ▀
  █▀█▄▀▀▀ █ ▄▀█ ▄  █▀▄▀▀▄ ▄█▄  ██▀█  ██ █▄▀            ▀▀▀  ▀▀▀▀▀▀█ ▄▀▄▄█▄  ▄▀▄▄▀  ▀▀▀
  ▀▀▄▄█ ▀█▀▄▄▀ ▄▀█▀▄█▀▄█▀ ▄▄█▀ ▄ ▄██▀█▄▀▀█▀            █▀▀▀▀▀█ ▀ ▀ ▀▄▀ █ ▀ ▀▄▀▄▀ █▀▀▀▀▀█
  ▀█▀██▄▀████▀ ▄ ▄▄ ▄██▀█▄▄▄▀▀ ▀  ██▀ ▀▄▄▀▀            █ ███ █ ██▀▀ ▀▀▀▀█▀▀ ▀    █ ███ █
  ▀▀▀ █ ▀▀█ ▄▀▀▄▀ ▄▄ ▀▀█  ▀ █▀ ▀█▄█▀█ ▀█▄ ▄            █ ▀▀▀ █ ▀▄▄██▀█ █▄▄▄█▀▀ ▀ █ ▀▀▀ █
  ▀▀▀  ▀▀ █▀ ▀▄▀▄▄█▄ ▄▄    █ ▀███▄█▀▀▀█▀▀▄             ▀▀▀▀▀▀▀  ▀     ▀▀▀   ▀▀▀▀ ▀▀▀▀▀▀▀
  █▀▀▀▀▀█ █▄▄█ ▄▀ ▀▄██▀█▀▀▀▄█▄█▄ ▀█ ▀ █ ▀█▀
  █ ███ █  ██    ▄▄ ▄█████▄▄▀  █ █▀▀▀██▄█▀▀
  █ ▀▀▀ █ ▀█▀▀▀▄▀ ▄█▄▀▀▄█ ▀ █▀ ▄ ▀▀██▀▀█▄▀▀
  ▀▀▀▀▀▀▀    ▀     ▀  ▀ ▀  ▀▀▀▀▀   ▀ ▀▀▀▀ ▀


  █▀▀▀▀▀█ ▄█▀█▄ ▄█▀ █▀▀▀▀▀█            ▀ ▀ ▄ ▀ ▀█ █▀▀ █▀▀ █▀▀  █ █▀▀▀▀▀█
  █ ███ █ ▀▀▀▄▀▀▀▀▄ █ ███ █            ▀▀▀   ██▄ ▄▄ ▀▄▄ ▀▄▄ ▀  ▀ █ ███ █
  █ ▀▀▀ █  ████▀▄   █ ▀▀▀ █            █ ███▀▀▀█▄█▀▄▄█▀▄▄█▀▄▄  ▄ █ ▀▀▀ █
  ▀▀▀▀▀▀▀ ▀ ▀▄▀▄█ ▀ ▀▀▀▀▀▀▀            █▄▄██ ▀ █▀▀▀█ ▀▀█ ▀▀█ ▄ ▄ ▀▀▀▀▀▀▀
   ▀▀█▄▀▀   ▀▀ ▀▀▄█ ▄▄▄▄██             ▀▀▀ ▀▀█▀▀▀ █▀▀ █▀▀ █▀▀██ ▀▀ ▀██▀▀
  ▄▄█ ▀ ▀  ▀▀▄ ▄██ █  ▄ ▄▀▄            ██▀ ▀  ▄ ▀▄▄ ▀▄▄ ▀▄▄ ▀  ▀█▀▀   ▀▀
   ▀▄  ▀▀   ▀▀▀   ▀ ▀▀▄ ▀▀█             ████▄▀█▄▄█▀▄▄█▀▄▄█▀▄▄ ██▄▀▀▄█▄▀▄
  ▄▀████▀█▄ ▀▀▀▀ ▄ ▀▀  █  ▄            ██▄█▄█▀▀█ ▀▀█ ▀▀█ ▀▀█ ▀█▀█▀▀▀ ▀
     ▀▀ ▀▀▄█ ▄▀█▀ █▀▀▀████▄            █▀▀▀▀▀▄ ▀▀ █▀▀ █▀▀ █▀▀▄▀██▀██  ▀█
  █▀▀▀▀▀█ ▄  █▄▀▀██ ▀ █▀▀██            ███▀▀  ▄ ▀▄▄ ▀▄▄ ▀▄▄ ▀██▄▄▀▄  ▄▄█
  █ ███ █ ▄ ▄▄█  ███▀▀▀█ ▀▄            ▀█  █▄▀█▄▄█▀▄▄█▀▄▄█▀▄▄█▀▀█▀▄▄▀▄▀▀
  █ ▀▀▀ █ █▄▄███▀██▀ █▄ ▄▀             ██ ▀▄█▀▀█ ▀▀█ ▀▀█ ▀▀█ ▀▀▄█▀▄ ▄▀ █
  ▀▀▀▀▀▀▀  ▀  ▀▀▀▀ ▀▀▀▀▀ ▀▀            ▀▀  ▀▀▀▀▀▀ █▀▀ █▀▀ █▀▀ ██ ▀▀  ▀▀▀
                                       █▀▀▀▀▀█ █ █▄█ █▄█ █▄█ █▄█ █▀▀▀▀▀█
                                       █ ███ █ ██  ██  ██  ██  ▀ █ ███ █
                                       █ ▀▀▀ █  ▄ ▀ ▄ ▀ ▄ ▀ ▄ ▀▄ █ ▀▀▀ █
                                       ▀▀▀▀▀▀▀  ▀▀▀ ▀▀▀ ▀▀▀ ▀▀▀▀ ▀▀▀▀▀▀▀


done
