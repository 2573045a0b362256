# Sizes the supply duct for an office, and finds the fan power that it needs.

unit person

# Formulas. None says what dimensions it takes.
area(flow, speed) = flow / speed
diameter(a) = sqrt(4 * a / pi)
circle(d) = pi * d^2 / 4
velocity_pressure(v) = density * v^2 / 2
reynolds(v, d) = density * v * d / viscosity
friction_factor(v, d) = 0.11 * (roughness / d + 68 / reynolds(v, d))^0.25  # Altshul
friction_rate(v, d) = friction_factor(v, d) / d * velocity_pressure(v)

# The round duct that loses as much pressure as a rectangular one (Huebscher).
equivalent_diameter(a, b) = 1.30 * (a * b)^0.625 / (a + b)^0.25

# Air, and galvanized steel
density = 1.204 [kg/m^3]
viscosity = 1.81e-5 [Pa*s]
roughness = 0.0003 [ft]

# The design
flow = 40 [person] * 10 [L/s/person] + 350 [cfm]
needed = diameter(area(flow, 1000 [fpm]))
chosen = round_up(needed, 50 [mm])
speed = flow / circle(chosen)
loss = friction_rate(speed, chosen) * 80 [ft] + 2.5 * velocity_pressure(speed)

show flow in [cfm], [L/s]
show needed in [mm], [in]
show chosen in [mm]
show speed in [m/s], [fpm]
show friction_rate(speed, chosen) in [Pa/m], [inH2O/100 ft]
show loss in [Pa], [inH2O]
show flow * loss / 0.6 in [W]
show equivalent_diameter(20 [in], 300 [mm]) in [mm]
