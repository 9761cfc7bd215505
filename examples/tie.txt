# The third seat is tied, since 33 / 3 and 11 / 1 are equal.
workforce women 16
workforce men 31
minimum proportional

list Workshop
  votes 33
  man Otto Brandt
  woman Paula Neumann
  man Rainer Busch

list Sales
  votes 11
  man Stefan Haas
  woman Tanja Keller
