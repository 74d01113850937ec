The smallest fleet that keeps the paver moving is 6 trucks.
But 20 tons cool too much in its queue, and are rejected.
Book no extra trucks. With 7 trucks, the paver would stop.

Trucks  Paver           Stopped  Rejected  Longest wait  Finish
                          (min)    (tons)         (min)   (min)
     1  stops 19 times   589.00      0.00          0.00  764.00
     2  stops 9 times    207.00      0.00          4.00  382.00
     3  stops 6 times     90.00      0.00          8.00  265.00
     4  stops 4 times     28.00      0.00         12.00  203.00
     5  stops once         7.00     20.00         16.00  182.00
     6  keeps moving       0.00     20.00         16.00  175.00

With 6 trucks, the paver keeps moving. It starts at minute 19 and finishes at
minute 175.
  Laid       390.00  tons
  Rejected    20.00  tons
  Left over   10.00  tons
  Loaded     420.00  tons, in 21 loads

Call-out sheet, for paving from 07:00
Truck  Loads  At plant  Back
    1      4  06:41     09:36
    2      4  06:45     09:44
    3      4  06:49     09:48
    4      3  06:53     09:12
    5      3  06:57     09:20
    6      3  07:01     09:28

Timeline, at 2 minutes to a column
Paver:  # laying   ! stopped
Trucks: L loading  > hauling  . queuing  U unloading  X rejected  < returning

Minute   |0        |20       |40       |60       |80       |100
Paver              ##################################################
Truck 1  LL>>>>>>>>UUUU<<<<<<LL>>>>>>>.UUUU<<<<<<LL>>>>>>>.....UUUU<<
Truck 2    LL>>>>>>>>..UUUU<<<<<<LL>>>>>>>.UUUU<<<<<<LL>>>>>>>.....UU
Truck 3      LL>>>>>>>>....UUUU<<<<<<LL>>>>>>>.UUUU<<<<<<LL>>>>>>>...
Truck 4        LL>>>>>>>>......UUUU<<<<<<LL>>>>>>>.UUUU<<<<<<LL>>>>>>
Truck 5          LL>>>>>>>>........X<<<<<  LL>>>>>>>...UUUU<<<<<<LL>>
Truck 6            LL>>>>>>>>......UUUU<<<<<<LL>>>>>>>.....UUUU<<<<<<

Minute   |120      |140      |160      |180
Paver    ############################
Truck 1  <<<<LL>>>>>>>.....UUUU<<<<<<
Truck 2  UU<<<<<<LL>>>>>>>.....UUUU<<<<<<
Truck 3  ..UUUU<<<<<<LL>>>>>>>.....UU<<<<<<
Truck 4  >.....UUUU<<<<<<
Truck 5  >>>>>.....UUUU<<<<<<
Truck 6  LL>>>>>>>.....UUUU<<<<<<
