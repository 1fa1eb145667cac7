
2758226560 5672 22 2 2236
