# HELP requests_total Requests that were served.
# TYPE requests_total counter
# TYPE latency_seconds histogram
# TYPE pause_seconds summary
# TYPE reply_bytes histogram
latency_seconds_count{path="/a"} 17
requests_total{path='/a'} 17
latency_seconds_bucket{le="+Inf",path="/a"} 17
pause_seconds{quantile="0.5"} 0.002
latency_seconds_bucket{path="/a",le="0.1"} 12
pause_seconds_sum 0.75
pause_seconds_count 300
latency_seconds_sum{path="/a"} 2.5
requests_total_count 4

# This histogram's counts fall, so it's rejected.
reply_bytes_bucket{le="100"} 9
reply_bytes_bucket{le="+Inf"} 8
reply_bytes_sum 640
reply_bytes_count 8
