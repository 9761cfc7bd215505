# The last woman who is waiting declines to succeed, so the seat stays with Workshop.
workforce women 16
workforce men 31
minimum proportional

list Workshop
  votes 30
  man Otto Brandt
  woman Paula Neumann
  man Rainer Busch

list Sales
  votes 14
  man Stefan Haas
  woman Tanja Keller
  man Uwe Lorenz

withdrawn Tanja Keller
resigned Paula Neumann
