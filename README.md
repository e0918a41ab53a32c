# Seasons of a Ringed Planet

Draws a tilted, ringed planet through its year, and lists the eclipses in each view.
