# A plant with 160 workers elects its council.
workforce women 70
workforce men 90
minimum proportional

list Production
  votes 78
  man Bernd Koch
  woman Aylin Demir
  man Carsten Wolf
  man Dieter Braun
  man Emil Schäfer
  woman Frauke Lang

list Logistics
  votes 43
  man Goran Petrović
  man Hans Meier
  man Ingo Roth

list Office
  votes 29
  man Jan Vogel
  diverse Kim Berger
  woman Lena Krüger
  woman Mira Yılmaz

resigned Aylin Demir
