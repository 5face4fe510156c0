counter,canary,baseline
requests,30000,550000
errors,32,580
latency_ms,3670000,66000000
