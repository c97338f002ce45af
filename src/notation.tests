expect time_text(0) == "1970-01-01T00:00Z"
expect time_text(units.last_minute) == "9999-12-31T23:59Z"
expect memory_text(2048) == "2G" and memory_text(1500) == "1500M"
expect [1, 59, 60, 150].map(hours_text) == ["0.02", "0.98", "1.00", "2.50"]
