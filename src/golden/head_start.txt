The smallest fleet that keeps the paver moving is 6 trucks.
Loads are paced 8.1 minutes apart. The first is held for 1.9 minutes.

Trucks  Paver           Stopped  Rejected  Longest wait  Finish
                          (min)    (tons)         (min)   (min)
     1  stops 19 times   666.90      0.00          1.90  847.90
     2  stops 18 times   244.00      0.00          1.90  425.00
     3  stops 17 times   114.70      0.00          1.90  295.70
     4  stops 16 times    44.70      0.00          1.90  225.70
     5  stops 15 times     9.70      0.00          1.90  190.70
     6  keeps moving       0.00      0.00          1.90  181.00

With 6 trucks, the paver keeps moving. It starts at minute 25 and finishes at
minute 181.
  Laid       390.00  tons
  Rejected     0.00  tons
  Left over   10.00  tons
  Loaded     400.00  tons, in 20 loads

Timeline, at 2 minutes to a column
Paver:  # laying   ! stopped
Trucks: L loading  > hauling  . queuing  U unloading  X rejected  < returning

Minute   |0        |20       |40       |60       |80       |100
Paver                 ###############################################
Truck 1  LLLL>>>>>>>>.UUUU<<<<<< LLLL>>>>>>>>.UUUU<<<<<<  LLLL>>>>>>>
Truck 2      LLLL>>>>>>>>.UUUU<<<<<< LLLL>>>>>>>>.UUUU<<<<<<  LLLL>>>
Truck 3          LLLL>>>>>>>>.UUUU<<<<<< LLLL>>>>>>>>.UUUU<<<<<<  LLL
Truck 4              LLLL>>>>>>>>.UUUU<<<<<< LLLLL>>>>>>>.UUUU<<<<<<
Truck 5                  LLLL>>>>>>>>.UUUU<<<<<<  LLLL>>>>>>>.UUUU<<<
Truck 6                      LLLL>>>>>>>>.UUUU<<<<<<  LLLL>>>>>>>.UUU

Minute   |120      |140      |160      |180
Paver    ###############################
Truck 1  .UUUU<<<<<<  LLLL>>>>>>>.UUUU<<<<<<
Truck 2  >>>>.UUUU<<<<<<  LLLL>>>>>>>>UU<<<<<<
Truck 3  L>>>>>>>.UUUU<<<<<<
Truck 4   LLLL>>>>>>>.UUUU<<<<<<
Truck 5  <<<  LLLL>>>>>>>.UUUU<<<<<<
Truck 6  U<<<<<<  LLLL>>>>>>>.UUUU<<<<<<
