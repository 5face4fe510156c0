counter,canary,baseline
requests,50000,950000
errors,55,990
latency_ms,6150000,114000000
