C:\new\run.exe: ██████████████      ██████  ██████████████
C:\new\run.exe: ██          ██  ██████████  ██          ██
C:\new\run.exe: ██  ██████  ██    ██        ██  ██████  ██
C:\new\run.exe: ██  ██████  ██    ████  ██  ██  ██████  ██
C:\new\run.exe: ██  ██████  ██  ████  ████  ██  ██████  ██
C:\new\run.exe: ██          ██      ████    ██          ██
C:\new\run.exe: ██████████████  ██  ██  ██  ██████████████
C:\new\run.exe:                                           
C:\new\run.exe: ██  ██  ██  ██    ██    ██      ██    ██  
C:\new\run.exe:         ██    ██████  ██  ██  ██  ██  ██  
C:\new\run.exe: ████  ██    ██      ████  ██████  ████████
C:\new\run.exe:   ████  ██    ██      ██████  ████    ██  
C:\new\run.exe: ██  ██  ████████    ████  ██████  ████  ██
C:\new\run.exe:                 ████        ████  ████    
C:\new\run.exe: ██████████████    ██    ██      ██████████
C:\new\run.exe: ██          ██              ████████  ████
C:\new\run.exe: ██  ██████  ██  ██  ██  ██  ██  ██    ████
C:\new\run.exe: ██  ██████  ██    ██  ██  ██    ████  ██  
C:\new\run.exe: ██  ██████  ██  ████  ██  ████  ██  ██  ██
C:\new\run.exe: ██          ██      ████████    ████  ██  
C:\new\run.exe: ██████████████  ██  ████  ████  ████  ████
next
dl 45%|████▌     | 45/100[K█▀▀▀▀▀█  ▀▀   █▀▀▀▀▀█
dl 45%|████▌     | 45/100[K█ ███ █ █▄█▄▀ █ ███ █
dl 45%|████▌     | 45/100[K█ ▀▀▀ █ ██▄▀█ █ ▀▀▀ █
dl 45%|████▌     | 45/100[K▀▀▀▀▀▀▀ █▄▀▄█ ▀▀▀▀▀▀▀
dl 45%|████▌     | 45/100[K█ ▀▀▀█▀  █▄ █ ▀█▀▀█  
dl 45%|████▌     | 45/100[K▄▀ ▄█▀▀▀ ▄ ▀ ▀ ▄███▀ 
dl 45%|████▌     | 45/100[K▀ ▀   ▀ █▀▀█▄█▄▄▀▀▀▄ 
dl 45%|████▌     | 45/100[K█▀▀▀▀▀█ ▄▄▀▄█▄█▀▄▀█▀▄
dl 45%|████▌     | 45/100[K█ ███ █ █▀█ █  ▀▄ ▄▀ 
dl 45%|████▌     | 45/100[K█ ▀▀▀ █ ▀▄█▀ ▀ ▀▄ █  
dl 45%|████▌     | 45/100[K▀▀▀▀▀▀▀ ▀▀ ▀ ▀ ▀ ▀ ▀ 
next
{"log": "█▀▀▀▀▀█ ▄▀▄ ▄ █▀▀▀▀▀█\n"}
{"log": "█ ███ █ ███ ▄ █ ███ █\n"}
{"log": "█ ▀▀▀ █  █▄▀█ █ ▀▀▀ █\n"}
{"log": "▀▀▀▀▀▀▀ █▄█▄█ ▀▀▀▀▀▀▀\n"}
{"log": "▀▄▄ ▄▄▀▄▀▄█ █▀█ ▄▀█▀▄\n"}
{"log": "▀▀█▄██▀▄▄▄ ▀ ▀  ███▀ \n"}
{"log": "  ▀▀  ▀ █ ▄▄▄▄█   ▀█▀\n"}
{"log": "█▀▀▀▀▀█  ▄▀▄█▄▀▀▄▀█▀ \n"}
{"log": "█ ███ █   ▄ █  ▄▄ ▄▀ \n"}
{"log": "█ ▀▀▀ █  ▄█   ▀██▀█▀▀\n"}
{"log": "▀▀▀▀▀▀▀ ▀▀▀▀ ▀ ▀ ▀ ▀ \n"}
