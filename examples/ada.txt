# Notes on a first reading.
years: 1910 to 1914
scenes: the fire, the wedding, the inquest
people: Ada
define a few weeks: 2 to 5 weeks

p. 3: Ada was born on 20 June 1893
p. 12: the wedding is on a Saturday in June, three weeks after the fire, when Ada is nineteen
p. 47: the inquest is on a Monday, a few weeks after the fire, before the wedding
