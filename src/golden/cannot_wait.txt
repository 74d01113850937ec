No fleet within the limit of 4 trucks keeps the paver moving with 2 minutes to
spare.
- The mix can't wait. The first load would be held for 40 minutes, and would
  spoil. So it isn't held.
- The plant is too slow. It takes 10 minutes to fill a truck, and the paver lays
  that load in 8 minutes. More trucks can't help.
- There are too few trucks. A round trip takes 45 minutes, and the plant fills a
  truck every 10 minutes, so this job needs at least 5 trucks.
The paver is stopped for the least time with 4 trucks.
Loads are paced 10 minutes apart.

Trucks  Paver           Stopped  Rejected  Shortest wait  Longest wait  Finish
                          (min)    (tons)          (min)         (min)   (min)
     1  stops 19 times   703.00      0.00           0.00          0.00  884.00
     2  stops 19 times   263.00      0.00           0.00          0.00  444.00
     3  stops 19 times   128.00      0.00           0.00          0.00  309.00
     4  stops 19 times    58.00      0.00           0.00          0.00  239.00

With 4 trucks, the paver stops 19 times, for 58 minutes in all. It starts at
minute 25 and finishes at minute 239.
  Laid       390.00  tons
  Rejected     0.00  tons
  Left over   10.00  tons
  Loaded     400.00  tons, in 20 loads

Timeline, at 2 minutes to a column
Paver:  # laying   ! stopped
Trucks: L loading  > hauling  . queuing  U unloading  X rejected  < returning

Minute   |0        |20       |40       |60       |80       |100
Paver                 ####!####!####!####!!!####!####!####!####!!!!##
Truck 1  LLLLL>>>>>>>>UUUU<<<<<<LLLLL>>>>>>>UUUU<<<<<<LLLLL>>>>>>>>UU
Truck 2       LLLLL>>>>>>>>UUUU<<<<<<LLLLL>>>>>>>UUUU<<<<<<LLLLL>>>>>
Truck 3            LLLLL>>>>>>>>UUUU<<<<<<LLLLL>>>>>>>UUUU<<<<<<LLLLL
Truck 4                 LLLLL>>>>>>>>UUUU<<<<<<LLLLL>>>>>>>UUUU<<<<<<

Minute   |120      |140      |160      |180      |200      |220
Paver    ##!####!####!####!!!####!####!####!####!!!!####!####!####!##
Truck 1  UU<<<<<<LLLLL>>>>>>>UUUU<<<<<<LLLLL>>>>>>>>UUUU<<<<<<
Truck 2  >>>UUUU<<<<<<LLLLL>>>>>>>UUUU<<<<<<LLLLL>>>>>>>>UUUU<<<<<<
Truck 3  >>>>>>>>UUUU<<<<<<LLLLL>>>>>>>UUUU<<<<<<LLLLL>>>>>>>>UUUU<<<
Truck 4  LLLLL>>>>>>>>UUUU<<<<<<LLLLL>>>>>>>UUUU<<<<<<LLLLL>>>>>>>>UU

Minute   |240
Paver
Truck 1
Truck 2
Truck 3  <<<
Truck 4  <<<<<<
