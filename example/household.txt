month 2027-02

sibling Ann born 2010-05-14
sibling Ben born 2012-09-02
sibling Cleo born 2015-02-17  # She may cook from her birthday on.
sibling Dev born 2018-11-30

chore table daily
chore cat daily
chore dishes daily age 8
chore sweep mon wed fri
chore cook mon tue wed thu fri age 12
chore trash tue fri age 10
chore laundry wed sun age 10
chore vacuum sat age 8
chore bathroom sat age 10
chore oven 13 27 age 16

# Last month's chart ended with these lines.
credit Ann 60
credit Ben -140
credit Cleo 110
credit Dev -30
