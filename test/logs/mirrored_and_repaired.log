start
10:00:01 INFO ██▀▀▀▀▀▀▀▀▀▀██  ▄▄██  ▄▄▀▀██▀▀▀▀▀▀▀▀▄▄▀▀██      ██
10:00:01 INFO ██  ██████  ██      ██  ▀▀      ▀▀████▄▄  ██▀▀  ██
10:00:01 INFO ██  ▀▀▀▀▀▀  ██    ▀▀  ▄▄████  ▄▄██▀▀▀▀▀▀██▀▀▀▀▀▀▄▄
10:00:01 INFO ▀▀▀▀▀▀▀▀▀▀▀▀▀▀  ██▀▀  ▀▀  ▀▀▀▀▀▀██  ▀▀  ██▄▄  ▄▄██
10:00:01 INFO ██  ▀▀▀▀▄▄██▀▀  ██▄▄    ▀▀▄▄██▀▀██████▀▀██  ██  ██
10:00:01 INFO ██▄▄████▀▀  ▀▀▀▀██▄▄▀▀▄▄████▄▄▀▀▀▀████    ▀▀  ▀▀██
10:00:01 INFO ▄▄██  ▀▀▄▄▄▄▀▀▀▀  ▄▄  ▀▀▀▀▀▀██▄▄▄▄▄▄██▀▀  ▀▀  ██▄▄
10:00:01 INFO ▄▄  ▀▀    ██▀▀  ▄▄██▄▄▄▄▄▄  ▄▄    ▀▀██▄▄▄▄    ▄▄██
10:00:01 INFO   ▀▀        ▀▀▀▀▀▀▄▄████▀▀▄▄▀▀▀▀  ▀▀          ▀▀▀▀
10:00:01 INFO ██▀▀▀▀▀▀▀▀▀▀██  ▀▀  ██▄▄██  ██  ██  ██▀▀▀▀▀▀▀▀▀▀██
10:00:01 INFO ██  ██████  ██      ████  ▀▀████    ██  ██████  ██
10:00:01 INFO ██  ▀▀▀▀▀▀  ██  ▄▄  ▀▀██    ▀▀▄▄▀▀  ██  ▀▀▀▀▀▀  ██
10:00:01 INFO ▀▀▀▀▀▀▀▀▀▀▀▀▀▀  ▀▀  ▀▀    ▀▀▀▀▀▀    ▀▀▀▀▀▀▀▀▀▀▀▀▀▀
done
