# The units that every worksheet has, besides SI's kg, m, s, K and mol. Each size is exact by
# definition.

# Length
unit km = 1000 [m]
unit cm = 0.01 [m]
unit mm = 0.001 [m]
unit um = 0.001 [mm]
unit in = 25.4 [mm]
unit ft = 12 [in]
unit yd = 3 [ft]
unit mi = 5280 [ft]

# Mass, time and temperature
unit g = 0.001 [kg]
unit lb = 0.45359237 [kg]
unit min = 60 [s]
unit h = 60 [min]
unit degR = [K/1.8]

# Volume, airflow and speed
unit L = 0.001 [m^3]
unit gal = 231 [in^3]  # US
unit cfm = [ft^3/min]
unit fpm = [ft/min]

# Force and pressure. The columns of water and mercury are the conventional ones.
unit N = [kg*m/s^2]
unit lbf = 9.80665 [lb*m/s^2]
unit Pa = [N/m^2]
unit hPa = 100 [Pa]
unit kPa = 1000 [Pa]
unit mbar = 100 [Pa]
unit bar = 100000 [Pa]
unit atm = 101325 [Pa]
unit psi = [lbf/in^2]
unit mmH2O = 9.80665 [Pa]
unit inH2O = 25.4 [mmH2O]
unit inwg = [inH2O]
unit inHg = 13.5951 [inH2O]

# Energy and power
unit J = [N*m]
unit kJ = 1000 [J]
unit Btu = 1055.05585262 [J]  # International Table
unit W = [J/s]
unit kW = 1000 [W]
unit hp = 550 [ft*lbf/s]
