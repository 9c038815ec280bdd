Inventory for 2024
Row  Position  Variety         Rootstock  Planted  Age  Status       Graft history
A         0 m  Fuji            M9         2015       9  regrafted    Gala 2015 > Fuji 2023
A         4 m  (empty)
A         8 m  Pink Lady       G41        2022       2  replacement  Pink Lady 2022
A        12 m  (gap of 6.5 m)
A      18.5 m  Gala            M9         2015       9  original     Gala 2015
A      22.5 m  Fuji            M9         ?          ?  UNRESOLVED   ? > Fuji by 2024
B         0 m  Cox             MM106      1998      26  original     Cox 1998
B         5 m  Cox             MM106      2024       0  original     Cox 2024

Former trees
Row  Position  Rootstock  Planted  Fate                Graft history
A         4 m  M9         2015     removed by 2024     Gala 2015
A         8 m  M9         2015     replaced by 2024    Gala 2015
A      22.5 m  M9         2015     unresolved in 2024  Gala 2015

Totals by variety
Variety        Trees  Of them unresolved
Cox                2                   0
Fuji               2                   1
Gala               1                   0
Pink Lady          1                   0
All varieties      6                   1

Unresolved: note 'regrafted YEAR' or 'replanted YEAR' on each of these chart lines
Row  Position  Was               Became            Chart line
A      22.5 m  Gala on M9, 2015  Fuji on M9, 2015  examples/2024.chart:10:3
