start
10:00:01 INFO ██████████████  ██  ██  ████████    ██      ██████████████
10:00:01 INFO ██          ██    ████  ██    ██    ██  ██  ██          ██
10:00:01 INFO ██  ██████  ██  ██  ██  ████      ██        ██  ██████  ██
10:00:01 INFO ██  ██████  ██          ██    ██████  ██    ██  ██████  ██
10:00:01 INFO ██  ██████  ██    ██          ████  ██      ██  ██████  ██
10:00:01 INFO ██          ██  ██  ██  ██████  ██████  ██  ██          ██
10:00:01 INFO ██████████████  ██  ██  ██  ██  ██  ██  ██  ██████████████
10:00:01 INFO                   ██  ██████        ████                  
10:00:01 INFO ██  ██      ████  ██████████  ████    ████    ██    ██  ██
10:00:01 INFO   ████  ██      ██████  ██      ██    ████  ████      ████
10:00:01 INFO   ██        ████  ██  ████████  ██  ██████  ████  ████  ██
10:00:01 INFO   ██  ██      ██    ██  ██  ██████  ████████  ██████      
10:00:01 INFO ██    ██  ████      ████  ████      ██  ██  ████        ██
10:00:01 INFO ████            ████  ████████    ██  ██  ████        ████
10:00:01 INFO   ██  ████  ██  ██  ████      ██      ██  ██    ██      ██
10:00:01 INFO connection lost
10:00:01 INFO retrying
10:00:01 INFO ██████████████  ████████    ██████████████
10:00:01 INFO ██          ██    ████████  ██          ██
10:00:01 INFO ██  ██████  ██    ██  ████  ██  ██████  ██
10:00:01 INFO ██  ██████  ██  ██          ██  ██████  ██
10:00:01 INFO ██  ██████  ██  ██████████  ██  ██████  ██
10:00:01 INFO ██          ██  ████    ██  ██          ██
10:00:01 INFO ██████████████  ██  ██  ██  ██████████████
10:00:01 INFO                 ██                        
10:00:01 INFO ██      ██  ██████      ████████████    ██
10:00:01 INFO ██  ████            ██  ██████████  ██████
10:00:01 INFO   ████████  ██  ██  ██  ██    ████    ██  
10:00:01 INFO ██████  ████  ██  ██  ████      ██        
10:00:01 INFO ██████    ████      ████  ██      ████████
10:00:01 INFO                 ██      ██████████      ██
10:00:01 INFO ██████████████  ██  ████      ████    ██  
10:00:01 INFO ██          ██    ██  ██████  ██  ██      
10:00:01 INFO ██  ██████  ██  ████    ██████████        
10:00:01 INFO ██  ██████  ██      ██████  ██  ██  ██████
10:00:01 INFO ██  ██████  ██            ██  ██████      
10:00:01 INFO ██          ██            ██      ██      
10:00:01 INFO ██████████████  ██    ████  ██    ██    ██
done
