{"msg": "scan:\n                         \n  \u2588\u2580\u2580\u2580\u2580\u2580\u2588  \u2584\u2588\u2584\u2580 \u2588\u2580\u2580\u2580\u2580\u2580\u2588  \n  \u2588 \u2588\u2588\u2588 \u2588 \u2588\u2584\u2584\u2580\u2580 \u2588 \u2588\u2588\u2588 \u2588  \n  \u2588 \u2580\u2580\u2580 \u2588 \u2588\u2580\u2588\u2584\u2580 \u2588 \u2580\u2580\u2580 \u2588  \n  \u2580\u2580\u2580\u2580\u2580\u2580\u2580 \u2588\u2584\u2580 \u2580 \u2580\u2580\u2580\u2580\u2580\u2580\u2580  \n  \u2588 \u2580\u2588\u2580\u2580\u2580\u2584\u2584\u2580\u2584\u2588\u2584 \u2588\u2588\u2588\u2580\u2588    \n  \u2580\u2588\u2580\u2584\u2584 \u2580\u2580\u2588\u2584\u2580\u2584\u2588 \u2588 \u2588\u2588\u2588\u2580   \n   \u2580  \u2580\u2580\u2580\u2580\u2584   \u2588 \u2588\u2584\u2580\u2580\u2580\u2584   \n  \u2588\u2580\u2580\u2580\u2580\u2580\u2588 \u2584\u2588\u2584\u2580   \u2584\u2588\u2580\u2588\u2580   \n  \u2588 \u2588\u2588\u2588 \u2588 \u2588 \u2580\u2588\u2584\u2584\u2584\u2584\u2584 \u2584\u2580   \n  \u2588 \u2580\u2580\u2580 \u2588 \u2580\u2588\u2580\u2584\u2588\u2584\u2588\u2588  \u2580    \n  \u2580\u2580\u2580\u2580\u2580\u2580\u2580 \u2580 \u2580 \u2580  \u2580  \u2580\u2580   \n                         "}
