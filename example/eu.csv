counter,canary,baseline
requests,20000,400000
errors,23,410
latency_ms,2480000,48000000
