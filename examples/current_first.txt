# A ship in a current and a wind. wind_first.txt differs only in the order of the two speeds.
quantity current  L / T
quantity wind     L / T
quantity length   L       = 150 [m]
quantity gravity  L T^-2

prefer length gravity

scale current = 1/5
scale wind = 1/2
same gravity
