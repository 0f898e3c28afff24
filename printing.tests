expect percent(1.0) == "100.0%"
expect percent(0.99999) == "99.9%"
expect percent(0.0) == "0.0%"
