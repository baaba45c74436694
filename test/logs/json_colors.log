{"log":"\u001b[47m                                              \u001b[0m\n","stream":"stdout"}
{"log":"\u001B[47m  \u001B[40m              \u001B[47m  \u001B[40m    \u001B[47m  \u001B[40m    \u001B[47m  \u001B[40m              \u001B[47m  \u001B[0m\n","stream":"stdout"}
{"log":"\u001b[47m  \u001b[40m  \u001b[47m          \u001b[40m  \u001b[47m    \u001b[40m  \u001b[47m  \u001b[40m  \u001b[47m    \u001b[40m  \u001b[47m          \u001b[40m  \u001b[47m  \u001b[0m\n","stream":"stdout"}
{"log":"\u001B[47m  \u001B[40m  \u001B[47m  \u001B[40m      \u001B[47m  \u001B[40m  \u001B[47m  \u001B[40m      \u001B[47m      \u001B[40m  \u001B[47m  \u001B[40m      \u001B[47m  \u001B[40m  \u001B[47m  \u001B[0m\n","stream":"stdout"}
{"log":"\u001b[47m  \u001b[40m  \u001b[47m  \u001b[40m      \u001b[47m  \u001b[40m  \u001b[47m    \u001b[40m    \u001b[47m  \u001b[40m  \u001b[47m  \u001b[40m  \u001b[47m  \u001b[40m      \u001b[47m  \u001b[40m  \u001b[47m  \u001b[0m\n","stream":"stdout"}
{"log":"\u001B[47m  \u001B[40m  \u001B[47m  \u001B[40m      \u001B[47m  \u001B[40m  \u001B[47m      \u001B[40m  \u001B[47m  \u001B[40m  \u001B[47m  \u001B[40m  \u001B[47m  \u001B[40m      \u001B[47m  \u001B[40m  \u001B[47m  \u001B[0m\n","stream":"stdout"}
{"log":"\u001b[47m  \u001b[40m  \u001b[47m          \u001b[40m  \u001b[47m  \u001b[40m    \u001b[47m        \u001b[40m  \u001b[47m          \u001b[40m  \u001b[47m  \u001b[0m\n","stream":"stdout"}
{"log":"\u001B[47m  \u001B[40m              \u001B[47m  \u001B[40m  \u001B[47m  \u001B[40m  \u001B[47m  \u001B[40m  \u001B[47m  \u001B[40m              \u001B[47m  \u001B[0m\n","stream":"stdout"}
{"log":"\u001b[47m                    \u001b[40m  \u001b[47m  \u001b[40m  \u001b[47m                    \u001b[0m\n","stream":"stdout"}
{"log":"\u001B[47m  \u001B[40m  \u001B[47m  \u001B[40m  \u001B[47m      \u001B[40m    \u001B[47m      \u001B[40m    \u001B[47m    \u001B[40m  \u001B[47m    \u001B[40m  \u001B[47m  \u001B[40m  \u001B[47m  \u001B[0m\n","stream":"stdout"}
{"log":"\u001b[47m    \u001b[40m      \u001b[47m        \u001b[40m      \u001b[47m        \u001b[40m    \u001b[47m    \u001b[40m  \u001b[47m    \u001b[0m\n","stream":"stdout"}
{"log":"\u001B[47m      \u001B[40m            \u001B[47m  \u001B[40m    \u001B[47m    \u001B[40m          \u001B[47m    \u001B[40m  \u001B[47m  \u001B[0m\n","stream":"stdout"}
{"log":"\u001b[47m  \u001b[40m  \u001b[47m  \u001b[40m  \u001b[47m  \u001b[40m  \u001b[47m    \u001b[40m      \u001b[47m    \u001b[40m  \u001b[47m        \u001b[40m  \u001b[47m  \u001b[40m    \u001b[47m  \u001b[0m\n","stream":"stdout"}
{"log":"\u001B[47m  \u001B[40m  \u001B[47m          \u001B[40m      \u001B[47m            \u001B[40m        \u001B[47m      \u001B[0m\n","stream":"stdout"}
{"log":"\u001b[47m                  \u001b[40m      \u001b[47m        \u001b[40m      \u001b[47m        \u001b[0m\n","stream":"stdout"}
{"log":"\u001B[47m  \u001B[40m              \u001B[47m  \u001B[40m  \u001B[47m    \u001B[40m                \u001B[47m  \u001B[40m  \u001B[47m  \u001B[0m\n","stream":"stdout"}
{"log":"\u001b[47m  \u001b[40m  \u001b[47m          \u001b[40m  \u001b[47m      \u001b[40m      \u001b[47m        \u001b[40m  \u001b[47m        \u001b[0m\n","stream":"stdout"}
{"log":"\u001B[47m  \u001B[40m  \u001B[47m  \u001B[40m      \u001B[47m  \u001B[40m  \u001B[47m    \u001B[40m  \u001B[47m  \u001B[40m    \u001B[47m    \u001B[40m        \u001B[47m      \u001B[0m\n","stream":"stdout"}
{"log":"\u001b[47m  \u001b[40m  \u001b[47m  \u001b[40m      \u001b[47m  \u001b[40m  \u001b[47m      \u001b[40m      \u001b[47m      \u001b[40m    \u001b[47m        \u001b[0m\n","stream":"stdout"}
{"log":"\u001B[47m  \u001B[40m  \u001B[47m  \u001B[40m      \u001B[47m  \u001B[40m  \u001B[47m  \u001B[40m          \u001B[47m  \u001B[40m      \u001B[47m  \u001B[40m      \u001B[47m  \u001B[0m\n","stream":"stdout"}
{"log":"\u001b[47m  \u001b[40m  \u001b[47m          \u001b[40m  \u001b[47m    \u001b[40m    \u001b[47m  \u001b[40m  \u001b[47m      \u001b[40m    \u001b[47m        \u001b[0m\n","stream":"stdout"}
{"log":"\u001B[47m  \u001B[40m              \u001B[47m  \u001B[40m    \u001B[47m  \u001B[40m    \u001B[47m    \u001B[40m    \u001B[47m  \u001B[40m  \u001B[47m  \u001B[40m  \u001B[47m  \u001B[0m\n","stream":"stdout"}
{"log":"\u001b[47m                                              \u001b[0m\n","stream":"stdout"}
