The smallest fleet that keeps the paver moving is 5 trucks.

Trucks  Paver           Stopped  Rejected  Longest wait  Finish
                          (min)    (tons)         (min)   (min)
     1  stops 19 times   589.00      0.00          0.00  764.00
     2  stops 9 times    207.00      0.00          4.00  382.00
     3  stops 6 times     90.00      0.00          8.00  265.00
     4  stops 4 times     28.00      0.00         12.00  203.00
     5  keeps moving       0.00      0.00         16.00  175.00

With 9 trucks, the paver stops once, for 11 minutes in all. It starts at minute
19 and finishes at minute 186.
  Laid       390.00  tons
  Rejected    40.00  tons
  Left over   10.00  tons
  Loaded     440.00  tons, in 22 loads

Call-out sheet, for paving from 00:10
Truck  Loads  At plant        Back
    1      3  23:51 (day -1)  02:46
    2      3  23:55 (day -1)  02:46
    3      3  23:59 (day -1)  02:54
    4      3  00:03           03:09
    5      2  00:07           02:06
    6      2  00:11           02:14
    7      2  00:15           02:22
    8      2  00:19           02:30
    9      2  00:23           02:38

Timeline, at 2 minutes to a column
Paver:  # laying   ! stopped
Trucks: L loading  > hauling  . queuing  U unloading  X rejected  < returning

Minute   |0        |20       |40       |60       |80       |100
Paver              ##################################################
Truck 1  LL>>>>>>>>UUUU<<<<<<LL>>>>>>>.................X<<<<<  LL>>>>
Truck 2    LL>>>>>>>>..UUUU<<<<<<LL>>>>>>>.............UUUU<<<<<<LL>>
Truck 3      LL>>>>>>>>....UUUU<<<<<<LL>>>>>>>.............UUUU<<<<<<
Truck 4        LL>>>>>>>>......UUUU<<<<<<LL>>>>>>>.............UUUU<<
Truck 5          LL>>>>>>>>........UUUU<<<<<<LL>>>>>>>.............UU
Truck 6            LL>>>>>>>>..........UUUU<<<<<<LL>>>>>>>...........
Truck 7              LL>>>>>>>>............UUUU<<<<<<LL>>>>>>>.......
Truck 8                LL>>>>>>>>..............UUUU<<<<<<LL>>>>>>>...
Truck 9                  LL>>>>>>>>................UUUU<<<<<<LL>>>>>>

Minute   |120      |140      |160      |180
Paver    ##########################!!!!!##
Truck 1  >>>...............UUUU<<<<<<
Truck 2  >>>>>.................X<<<<<
Truck 3  LL>>>>>>>.............UUUU<<<<<<
Truck 4  <<<<                  LL>>>>>>>UU<<<<<<
Truck 5  UU<<<<<<
Truck 6  ..UUUU<<<<<<
Truck 7  ......UUUU<<<<<<
Truck 8  ..........UUUU<<<<<<
Truck 9  >.............UUUU<<<<<<
