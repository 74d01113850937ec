# The overlay, paced, with five minutes in hand against traffic. Temperatures are in Celsius.
total tons: 390
truck tons: 20
paver tons per hour: 150
loading minutes: 4
haul minutes: 15
return minutes: 12
max trucks: 10

dispatch: paced
cushion minutes: 5
paving starts: 07:00

laying temperature: 130
after 0 minutes: 155
after 20 minutes: 143
after 40 minutes: 133
after 90 minutes: 112
