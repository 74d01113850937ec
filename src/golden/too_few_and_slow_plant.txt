No fleet within the limit of 2 trucks keeps the paver moving.
- The plant is too slow. It takes 30 minutes to fill a truck, and the paver lays
  that load in 8 minutes. More trucks can't help.
- There are too few trucks. A round trip takes 65 minutes, and the plant fills a
  truck every 30 minutes, so this job needs at least 3 trucks.
The paver is stopped for the least time with 2 trucks.

Trucks  Paver            Stopped  Rejected  Longest wait    Finish
                           (min)    (tons)         (min)     (min)
     1  stops 19 times  1,083.00      0.00          0.00  1,284.00
     2  stops 19 times    463.00      0.00          0.00    664.00

With 2 trucks, the paver stops 19 times, for 463 minutes in all. It starts at
minute 45 and finishes at minute 664.
  Laid       390.00  tons
  Rejected     0.00  tons
  Left over   10.00  tons
  Loaded     400.00  tons, in 20 loads

Timeline, at 5 minutes to a column
Paver:  # laying   ! stopped
Trucks: L loading  > hauling  . queuing  U unloading  X rejected  < returning

Minute   |0        |50       |100      |150      |200      |250
Paver             ##!!!!##!!!!!##!!!!##!!!!!##!!!!##!!!!!##!!!!##!!!!
Truck 1  LLLLLL>>>UU<<LLLLLL>>>UU<<LLLLLL>>>UU<<LLLLLL>>>UU<<LLLLLL>>
Truck 2        LLLLLL>>>UU<<LLLLLL>>>UU<<LLLLLL>>>UU<<LLLLLL>>>UU<<LL

Minute   |300      |350      |400      |450      |500      |550
Paver    !##!!!!##!!!!!##!!!!##!!!!!##!!!!##!!!!!##!!!!##!!!!!##!!!!#
Truck 1  >UU<<LLLLLL>>>UU<<LLLLLL>>>UU<<LLLLLL>>>UU<<LLLLLL>>>UU<<LLL
Truck 2  LLLL>>>UU<<LLLLLL>>>UU<<LLLLLL>>>UU<<LLLLLL>>>UU<<LLLLLL>>>U

Minute   |600      |650
Paver    #!!!!!##!!!!#
Truck 1  LLL>>>UU<<
Truck 2  U<<LLLLLL>>>U<<
