# Sizes each duct from a supplier's catalogue, and weighs the steel.

diameter(a) = sqrt(4 * a / pi)

table stock: d, weight
  s200: 200 [mm], 2.6 [kg/m]
  s250: 250 [mm], 3.2 [kg/m]
  s315: 315 [mm], 4.8 [kg/m]
end

table ducts: outlet, length
  main: 0 [L/s], 12 [m]
  east from main: 120 [L/s], 20 [ft]
  lab from east: 200 [cfm], 9 [m]
  west from main: 150 [L/s], 7.5 [m]
end
ducts.flow = downstream(outlet)
ducts.need = diameter(flow / 5 [m/s])
ducts.d = pick(need, stock.d)
ducts.steel = length * pick(need, stock.d, stock.weight)

show ducts: need in [mm], d in [mm], steel
show sum(ducts.steel)
