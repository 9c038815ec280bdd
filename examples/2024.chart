season 2024
units m

row A spacing 4
  tree Fuji on M9 planted 2015 regrafted 2023
  empty  # lost to canker
  tree "Pink Lady" on G41 replanted 2022
  gap 6.5
  tree Gala on M9 planted 2015
  tree Fuji on M9 planted 2015  # nobody wrote down why

row B spacing 5
  tree Cox on MM106 planted 1998
  tree Cox on MM106 planted 2024
