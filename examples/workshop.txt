workforce women 16
workforce men 31
minimum proportional

list Workshop
  votes 30
  man Otto Brandt
  man Rainer Busch
  woman Paula Neumann

list Sales
  votes 14
  man Stefan Haas
  woman Tanja Keller
