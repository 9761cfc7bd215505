# A small firm elects individuals. One woman then withdraws, and two members resign.
workforce women 16
workforce men 31
minimum proportional

majority
ballots 40
man Stefan Haas
  votes 20
woman Tanja Keller
  votes 9
man Otto Brandt
  votes 31
man Uwe Lorenz
  votes 0
woman Paula Neumann
  votes 12
man Rainer Busch
  votes 25
woman Vera Sommer
  votes 7
diverse Kim Berger
  votes 14

withdrawn Tanja Keller
resigned Paula Neumann
resigned Otto Brandt
