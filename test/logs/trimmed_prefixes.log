[t-3]INFO  █▀▀▀▀▀█ █▀▀█  █   █▀▀▀▀▀█
[t-6]DEBUG █ ███ █  ▀ ▄ ██▀█ █ ███ █
[t-9]INFO  █ ▀▀▀ █ █▄▄▀▀▀█ ▄ █ ▀▀▀ █
[t-12]DEBUG ▀▀▀▀▀▀▀ █▄▀▄▀ █ █ ▀▀▀▀▀▀▀
[t-15]INFO  █▀▀▄ █▀ ▀▀ █ ▄▀▄█▀██▀▄ ██
[t-18]DEBUG ▄▀█ ██▀▄ ▀█▀█  ▀ █▀▀▀█▀ ▀
[t-21]INFO   ███▄█▀ ▀███   ██▄█▄   ▄█
[t-24]DEBUG ▀▀ █▄ ▀██ ██▄ █▀▀█ ▄▄█▀ ▀
[t-27]INFO  ▀▀  ▀ ▀ ▄▄▄▄▀▄ ▄█▀▀▀█  ▀▄
[t-30]DEBUG █▀▀▀▀▀█ ▄ ▀█  ▄▄█ ▀ █   ▀
[t-33]INFO  █ ███ █  ▀ ██▄ █▀▀▀▀█ ▄▄
[t-36]DEBUG █ ▀▀▀ █ █▄██▄▀▄ ██▄██▀ ▀▀
[t-39]INFO  ▀▀▀▀▀▀▀ ▀▀▀ ▀ ▀ ▀▀   ▀  ▀
next
[###  ] 3% █▀▀▀▀▀█ █▀▀█  █   █▀▀▀▀▀█ +1ms
[###  ] 6% █ ███ █  ▀ ▄ ██▀█ █ ███ █ +1ms
[###  ] 9% █ ▀▀▀ █ █▄▄▀▀▀█ ▄ █ ▀▀▀ █ +1ms
[###  ] 12% ▀▀▀▀▀▀▀ █▄▀▄▀ █ █ ▀▀▀▀▀▀▀ +1ms
[###  ] 15% █▀▀▄ █▀ ▀▀ █ ▄▀▄█▀██▀▄ ██ +1ms
[###  ] 18% ▄▀█ ██▀▄ ▀█▀█  ▀ █▀▀▀█▀ ▀ +1ms
[###  ] 21%  ███▄█▀ ▀███   ██▄█▄   ▄█ +1ms
[###  ] 24% ▀▀ █▄ ▀██ ██▄ █▀▀█ ▄▄█▀ ▀ +1ms
[###  ] 27% ▀▀  ▀ ▀ ▄▄▄▄▀▄ ▄█▀▀▀█  ▀▄ +1ms
[###  ] 30% █▀▀▀▀▀█ ▄ ▀█  ▄▄█ ▀ █   ▀ +1ms
[###  ] 33% █ ███ █  ▀ ██▄ █▀▀▀▀█ ▄▄ +1ms
[###  ] 36% █ ▀▀▀ █ █▄██▄▀▄ ██▄██▀ ▀▀ +1ms
[###  ] 39% ▀▀▀▀▀▀▀ ▀▀▀ ▀ ▀ ▀▀   ▀  ▀ +1ms
next
{"tag":"###","n":1,"msg":"█▀▀▀▀▀█ █▀▀█  █   █▀▀▀▀▀█"}
{"tag":"###","n":2,"msg":"█ ███ █  ▀ ▄ ██▀█ █ ███ █"}
{"tag":"###","n":3,"msg":"█ ▀▀▀ █ █▄▄▀▀▀█ ▄ █ ▀▀▀ █"}
{"tag":"###","n":4,"msg":"▀▀▀▀▀▀▀ █▄▀▄▀ █ █ ▀▀▀▀▀▀▀"}
{"tag":"###","n":5,"msg":"█▀▀▄ █▀ ▀▀ █ ▄▀▄█▀██▀▄ ██"}
{"tag":"###","n":6,"msg":"▄▀█ ██▀▄ ▀█▀█  ▀ █▀▀▀█▀ ▀"}
{"tag":"###","n":7,"msg":" ███▄█▀ ▀███   ██▄█▄   ▄█"}
{"tag":"###","n":8,"msg":"▀▀ █▄ ▀██ ██▄ █▀▀█ ▄▄█▀ ▀"}
{"tag":"###","n":9,"msg":"▀▀  ▀ ▀ ▄▄▄▄▀▄ ▄█▀▀▀█  ▀▄"}
{"tag":"###","n":10,"msg":"█▀▀▀▀▀█ ▄ ▀█  ▄▄█ ▀ █   ▀"}
{"tag":"###","n":11,"msg":"█ ███ █  ▀ ██▄ █▀▀▀▀█ ▄▄"}
{"tag":"###","n":12,"msg":"█ ▀▀▀ █ █▄██▄▀▄ ██▄██▀ ▀▀"}
{"tag":"###","n":13,"msg":"▀▀▀▀▀▀▀ ▀▀▀ ▀ ▀ ▀▀   ▀  ▀"}
