{"level":"info","msg":"start"}
{"level": "info", "msg": "\u2588\u2588\u2588\u2588\u2588\u2588\u2588\u2588\u2588\u2588\u2588\u2588\u2588\u2588\u2588\u2588\u2588\u2588\u2588\u2588\u2588\u2588\u2588\u2588\u2588\n\u2588\u2588 \u2584\u2584\u2584\u2584\u2584 \u2588\u2584\u2588\u2584\u2588\u2580\u2588 \u2584\u2584\u2584\u2584\u2584 \u2588\u2588\n\u2588\u2588 \u2588   \u2588 \u2588\u2580\u2588\u2580 \u2584\u2588 \u2588   \u2588 \u2588\u2588\n\u2588\u2588 \u2588\u2584\u2584\u2584\u2588 \u2588  \u2580\u2580\u2584\u2588 \u2588\u2584\u2584\u2584\u2588 \u2588\u2588\n\u2588\u2588\u2584\u2584\u2584\u2584\u2584\u2584\u2584\u2588 \u2580 \u2580 \u2588\u2584\u2584\u2584\u2584\u2584\u2584\u2584\u2588\u2588\n\u2588\u2588 \u2580\u2580\u2580 \u2580\u2584 \u2584\u2588 \u2584\u2580    \u2584\u2580\u2580 \u2588\u2588\n\u2588\u2588\u2588\u2584\u2588\u2588 \u2584\u2584 \u2584 \u2580 \u2580\u2588\u2588 \u2584\u2588\u2588\u2584\u2588\u2588\u2588\n\u2588\u2588\u2588\u2584\u2584\u2584\u2588\u2588\u2584\u2584\u2580\u2584\u2580\u2580 \u2580\u2580\u2584 \u2584\u2584\u2584 \u2588\u2588\n\u2588\u2588 \u2584\u2584\u2584\u2584\u2584 \u2588\u2584\u2584\u2580\u2588\u2588\u2588\u2588  \u2580\u2588 \u2588\u2588\u2588\n\u2588\u2588 \u2588   \u2588 \u2588\u2584\u2584\u2584   \u2580\u2580\u2580\u2580\u2588\u2580\u2580\u2588\u2588\n\u2588\u2588 \u2588\u2584\u2584\u2584\u2588 \u2588\u2588\u2580\u2584\u2588\u2588\u2580\u2588 \u2584 \u2588\u2588\u2588\u2588\u2588\n\u2588\u2588\u2584\u2584\u2584\u2584\u2584\u2584\u2584\u2588\u2584\u2588\u2588\u2584\u2584\u2584\u2584\u2588\u2588\u2584\u2588\u2588\u2584\u2588\u2588\n\u2580\u2580\u2580\u2580\u2580\u2580\u2580\u2580\u2580\u2580\u2580\u2580\u2580\u2580\u2580\u2580\u2580\u2580\u2580\u2580\u2580\u2580\u2580\u2580\u2580\nor\n                         \n  \u2588\u2580\u2580\u2580\u2580\u2580\u2588 \u2580\u2580\u2588\u2580\u2580 \u2588\u2580\u2580\u2580\u2580\u2580\u2588  \n  \u2588 \u2588\u2588\u2588 \u2588 \u2580\u2588\u2588 \u2584 \u2588 \u2588\u2588\u2588 \u2588  \n  \u2588 \u2580\u2580\u2580 \u2588 \u2588\u2580\u2588\u2580\u2584 \u2588 \u2580\u2580\u2580 \u2588  \n  \u2580\u2580\u2580\u2580\u2580\u2580\u2580 \u2588\u2584\u2580 \u2580 \u2580\u2580\u2580\u2580\u2580\u2580\u2580  \n  \u2580\u2584 \u2580 \u2588\u2584\u2580\u2580  \u2588\u2580\u2584\u2580\u2580   \u2584   \n  \u2580\u2580\u2584\u2588\u2584\u2580\u2580\u2580   \u2584 \u2588\u2580\u2584 \u2580     \n  \u2580\u2584\u2580\u2584\u2588\u2584\u2580 \u2588\u2588\u2588\u2584\u2584\u2580\u2580\u2580\u2580      \n    \u2580\u2580 \u2584 \u2584\u2584\u2588\u2580 \u2584 \u2588\u2580\u2580\u2580\u2580\u2580\u2588  \n  \u2580\u2588\u2580\u2580 \u2584\u2580\u2584\u2584\u2588\u2584\u2588  \u2588 \u2588\u2588\u2588 \u2588  \n  \u2584 \u2580\u2584  \u2588\u2588\u2580\u2584\u2580\u2584  \u2588 \u2580\u2580\u2580 \u2588  \n    \u2580\u2580    \u2580\u2580\u2580   \u2580\u2580\u2580\u2580\u2580\u2580\u2580  \n                         ", "id": 7}
{"level": "info", "msg": "█▀▀▀▀▀█ ▄▄█▀█ █▀▀▀▀▀█\r\n█ ███ █ ▄▄▀▀█ █ ███ █\r\n█ ▀▀▀ █ ▄▀ ▄▀ █ ▀▀▀ █\r\n▀▀▀▀▀▀▀ ▀▄▀ ▀ ▀▀▀▀▀▀▀\r\n██▀▀█▄▀▀█  ▀▄▀ ▀▄▀▄▀ \r\n██ ▀▄▀▀ ███ ▀  █▄██▀ \r\n▀ ▀▀▀ ▀ █ █▄█▀▀▄█▀▀▄ \r\n█▀▀▀▀▀█ ▀▀▄██  █ ▀██ \r\n█ ███ █ █ ███ ▀▀▄ ▄▀▀\r\n█ ▀▀▀ █ ██ ██▄ ▀▄ █  \r\n▀▀▀▀▀▀▀ ▀ ▀▀▀  ▀ ▀ ▀ ", "id": 8}
