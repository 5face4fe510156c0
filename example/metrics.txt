# NAME = FORMULA within LOW to HIGH
errors_per_1000 = 1000 * canary.errors / canary.requests within 0 to 2
extra_errors = canary.errors / canary.requests - baseline.errors / baseline.requests within -1 to 0.001
latency_ratio = (canary.latency_ms / canary.requests) / (baseline.latency_ms / baseline.requests) within 0.9 to 1.05
