pay:                                          
pay:   █▀▀▀▀▀█ ▀▄▄▄▀ █ █▄▄▀▄▀▀█▀ █ ▀ █▀▀▀▀▀█  
pay:   █ ███ █ ███  █ ▀ ▄█▀▄   ▀█▄▀  █ ███ █  
pay:   █ ▀▀▀ █ ▀ ▄ ▄ ▄▀█ ▀██ █ ▄▄▀▀  █ ▀▀▀ █  
pay:   ▀▀▀▀▀▀▀ ▀ █▄▀ █ ▀▄▀ ▀ █▄█ ▀ █ ▀▀▀▀▀▀▀  
pay:   ██▀█▄▄▀ ▀ █   ▄▀█▀ █▀██▄█▄█ ██  ▀█▀▄▀  
pay:   ▄▄█ ▄█▀▀██▀█ ▄▀▄█▀  █ ▀▀▄▄█  █ ▄▀▀▄▀   
pay:   ▀ ▀█▄▄▀ ▀█▀▄█▀ ▀████▄ ▄  ▀ ▄▄ █▀█ ▀ █  
pay:   ▄█▄▀▄ ▀█  █ ▄▀ ▄▀▀▄█ ██ ▄▀ ▄▀█▄▀ ▄▀    
pay:    ▄▀█▄ ▀█▀█ █▀██▄▄▀█  ▀ █▀██▄▀ ▄█ ▀██▄  
pay:   ██ ▄█ ▀ ▄█▄▄█ ▀▀▄▄▀ █▀  ▀  ▀█ █    ▄▀  
pay:   █▀   ▀▀█▀▄▄▄█▀█ ▄ ▀█▀██▄█ ▄▀█▀  ▀█ ▄   
pay:     ▄▀▀▄▀█▀▀▀▀ ▄▀▄█▀▀▄▄▀ ▀█▄▀ █▄█▄  ▄▀   
pay:   ▀█▀ █▀▀ ▄▀   ██████▄█▄▄  ▀ █▄██▀█ ▀ █  
pay:   ▄▀██▀▀▀  ▀▄▄█ █▄▄ ▀▀ ▄█▄▄▀█▄▀███▀▄  ▄  
pay:      ▀  ▀▀█▄██▀█▄▄ ▄▄  ▀ █▀  ██▀▀▀█▀██▄  
pay:   █▀▀▀▀▀█  ▄▀ █▀▄▀▄▄█   █▄█ ▀▄█ ▀ █  ▄▀  
pay:   █ ███ █ ▄▄█▄█ █▄▄▀ █▀▀█▄█ ▄ ▀▀████  ▀  
pay:   █ ▀▀▀ █ █▀ ██▄  █▀ ▄▄ ▄▀ ▄▀▀ ██▄█ █    
pay:   ▀▀▀▀▀▀▀ ▀▀▀▀▀▀▀ ▀▀▀ ▀    ▀        ▀▀▀  
pay:                                          
pay: amount changed
pay:                                          
pay:   █▀▀▀▀▀█ ▀▄█▀██▄ ▄▀ ▄█▀  ██▄   █▀▀▀▀▀█  
pay:   █ ███ █   ▀ ▀█▄▄▄▄▄▀ █▄  █ ▄▄ █ ███ █  
pay:   █ ▀▀▀ █  ▀▄▄▀▄▄ █▄▄▀█▀█▄▀ ▀   █ ▀▀▀ █  
pay:   ▀▀▀▀▀▀▀ █ █ █▄█ ▀ █▄▀ █ ▀▄▀ █ ▀▀▀▀▀▀▀  
pay:   ▀█▄█▀▄▀  ▀▀ ▀  ▄▀▀▀██ ▀▄▄▄▀█▀▄▀ ▄ ▄▄▀  
pay:    ▄▀▀  ▀▄▄▄█▀█ ▀████▄█▀▀█▀ █▀ ▀█ ▀ ▄██  
pay:   █▄▄▄  ▀▄██▄▀▀▄▀▀▄ ▀ █ ██▄▄▀▄██▀▄▄  █▀  
pay:   ▄ ▄▄██▀▀██  █▀▄▀█▀██▄ ▀ █▀▄▀███▀▄▀█ ▀  
pay:   ▀ ▄▄█ ▀ ▄▀▀▀▄▀██▄█ ▄   ▀▄▀██▀▄▀▀  █▀▀  
pay:     ▄▄ █▀▀▀█▄▀▀█ ▀█▀██▄▀▀███▀▀▄█▀█▀ ▀▀█  
pay:   ██▄██ ▀▄▀▀▀▄▄▀▀█   ▄█ ▀▄▄  ▄▀▀▀ █ ▄▄▀  
pay:    █▄ ▄ ▀▄▄█▀██ ▀███▄ ▄  █  ▀▀█    ▀▄██  
pay:   ▄▄█▀▄ ▀▀▀▀▀█▄ ▄█▄ ▀▀▄▄██▄▄▀██ ▀▄▄  █▀  
pay:   █▀▄▀▀▄▀  ▀▄▄▄ ▀▀   ▀▄▀▀▄█▀▀▀██▄██▀▄ █  
pay:   ▀ ▀▀▀▀▀▀██ ▀▄▀▄█  ▀▄   ▀▄▄ ▄█▀▀▀█ █▀▀  
pay:   █▀▀▀▀▀█  ▄██▀▄█▀█▀▀█▀ ▄▀▀█ ▄█ ▀ █ ▀▀█  
pay:   █ ███ █ █▀█▄▄ ▀▀ ▀▀██▄▀▄▄  ██▀██▀ ▄    
pay:   █ ▀▀▀ █ ▄▀█▀   ▀███ ▄▀▄██ ▀  ▀  █▀█▄█  
pay:   ▀▀▀▀▀▀▀ ▀ ▀ ▀     ▀▀  ▀▀  ▀ ▀▀ ▀▀   ▀  
pay:                                          
