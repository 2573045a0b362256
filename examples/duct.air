# Sizes a round duct that carries the supply air at 5 m/s.
area(flow, speed) = flow / speed
diameter(a) = sqrt(4 * a / pi)

supply = 1000 [cfm] + 100 [L/s]
d = diameter(area(supply, 5 [m/s]))

show d in [mm], [in]
show round_up(d, 2 [in]) in [in]
