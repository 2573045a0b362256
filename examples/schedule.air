# Sizes a system of ducts, finds its worst run, and balances the others against that.

diameter(a) = sqrt(4 * a / pi)
circle(d) = pi * d^2 / 4
vp(v) = 1.2 [kg/m^3] * v^2 / 2

table ducts: outlet, length, k
  main: 0 [cfm], 40 [ft], 0.5
  office from east: 250 [cfm], 15 [ft], 2   # fed by a row below

  east from main: 400 [cfm], 6 [m], 1.2
  lab from east: 90 [L/s], 30 [ft], 2.5
  west from main: 2 * 300 [cfm], 25 [ft], 1.5
end
ducts.flow = downstream(outlet)
ducts.d = round_up(diameter(flow / 1000 [fpm]), 2 [in])
ducts.speed = flow / circle(d)
ducts.loss = (0.02 * length / d + k) * vp(speed)
ducts.run = upstream(loss)
ducts.damper = max(ducts.run) - run

show ducts: flow in [cfm], d in [in], speed in [fpm], run, damper
show max(ducts.run) in [Pa], [inH2O]
show ducts.main.flow * max(ducts.run) / 0.6 in [W]
