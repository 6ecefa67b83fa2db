expect pivot(0b1000, 0b1011) == 0b1010
expect pivot(-1, 0) == 0 and pivot(Int.min_value(), Int.max_value()) == 0
expect pivot(-8, -1) == -4
