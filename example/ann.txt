sheet Ann
away 2027-02-12 to 2027-02-14

score table 2
score cat 6
score dishes 8
score sweep 3
score cook 3
score trash 5
score laundry 4
score vacuum 4
score bathroom 10
score oven 9
