
2083357090 14678 24 2 5003
