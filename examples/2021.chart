# The north block, walked from the track
season 2021
units m

row A spacing 4
  tree Gala on M9 planted 2015 x3
  gap 6.5  # the ditch
  tree Gala on M9 planted 2015 x2

row B spacing 5
  tree Cox on MM106 planted 1998
  empty
