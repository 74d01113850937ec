The smallest fleet that keeps the paver moving is 5 trucks.
Book 10 trucks. That's 5 extra, and it also keeps the paver moving. With 11
trucks, the paver would stop.
With 10 trucks, 80 tons outlast the cooling table in the queue, and are
rejected.

Note: some loads were rejected only because they were older than the cooling
table, which ends at 40 minutes. A longer table may change these results.

Trucks  Paver           Stopped  Rejected  Longest wait  Finish
                          (min)    (tons)         (min)   (min)
     1  stops 19 times   589.00      0.00          0.00  764.00
     2  stops 9 times    207.00      0.00          4.00  382.00
     3  stops 6 times     90.00      0.00          8.00  265.00
     4  stops 4 times     28.00      0.00         12.00  203.00
     5  keeps moving       0.00      0.00         16.00  175.00

With 5 trucks, the paver keeps moving. It starts at minute 19 and finishes at
minute 175.
  Laid       390.00  tons
  Rejected     0.00  tons
  Left over   10.00  tons
  Loaded     400.00  tons, in 20 loads

Timeline, at 2 minutes to a column
Paver:  # laying   ! stopped
Trucks: L loading  > hauling  . queuing  U unloading  X rejected  < returning

Minute   |0        |20       |40       |60       |80       |100
Paver              ##################################################
Truck 1  LL>>>>>>>>UUUU<<<<<<LL>>>>>>>.UUUU<<<<<<LL>>>>>>>.UUUU<<<<<<
Truck 2    LL>>>>>>>>..UUUU<<<<<<LL>>>>>>>.UUUU<<<<<<LL>>>>>>>.UUUU<<
Truck 3      LL>>>>>>>>....UUUU<<<<<<LL>>>>>>>.UUUU<<<<<<LL>>>>>>>.UU
Truck 4        LL>>>>>>>>......UUUU<<<<<<LL>>>>>>>.UUUU<<<<<<LL>>>>>>
Truck 5          LL>>>>>>>>........UUUU<<<<<<LL>>>>>>>.UUUU<<<<<<LL>>

Minute   |120      |140      |160      |180
Paver    ############################
Truck 1  LL>>>>>>>.UUUU<<<<<<
Truck 2  <<<<LL>>>>>>>.UUUU<<<<<<
Truck 3  UU<<<<<<LL>>>>>>>.UUUU<<<<<<
Truck 4  >.UUUU<<<<<<LL>>>>>>>.UUUU<<<<<<
Truck 5  >>>>>.UUUU<<<<<<LL>>>>>>>.UU<<<<<<
