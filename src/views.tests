expect [0, 2, 3, 59, 90].map(seconds => "{minutes(seconds)}") == ["0.0", "0.0", "0.1", "1.0", "1.5"]
