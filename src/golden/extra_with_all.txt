The smallest fleet that keeps the paver moving is 5 trucks.
Book 8 trucks. That's 3 extra, and it also keeps the paver moving. With 9
trucks, the paver would stop.

Trucks  Paver           Stopped  Rejected  Longest wait  Finish
                          (min)    (tons)         (min)   (min)
     1  stops 19 times   589.00      0.00          0.00  764.00
     2  stops 9 times    207.00      0.00          4.00  382.00
     3  stops 6 times     90.00      0.00          8.00  265.00
     4  stops 4 times     28.00      0.00         12.00  203.00
     5  keeps moving       0.00      0.00         16.00  175.00
     6  keeps moving       0.00      0.00         20.00  175.00
     7  keeps moving       0.00      0.00         24.00  175.00
     8  keeps moving       0.00      0.00         28.00  175.00
     9  stops once        11.00     40.00         33.00  186.00
    10  stops once        11.00     60.00         36.00  186.00
    11  stops once        11.00     80.00         36.00  186.00
    12  stops once        11.00    100.00         36.00  186.00
    13  keeps moving       0.00    100.00         36.00  175.00
    14  keeps moving       0.00    120.00         36.00  175.00

With 8 trucks, the paver keeps moving. It starts at minute 19 and finishes at
minute 175.
  Laid       390.00  tons
  Rejected     0.00  tons
  Left over   10.00  tons
  Loaded     400.00  tons, in 20 loads

Call-out sheet, for paving from 07:00
Truck  Loads  At plant  Back
    1      3  06:41     09:28
    2      3  06:45     09:36
    3      3  06:49     09:44
    4      3  06:53     09:48
    5      2  06:57     08:56
    6      2  06:41     09:04
    7      2  06:41     09:12
    8      2  06:41     09:20
Trucks 6 to 8 stand by from 06:41, to take any missing truck's turn.

Timeline, at 2 minutes to a column
Paver:  # laying   ! stopped
Trucks: L loading  > hauling  . queuing  U unloading  X rejected  < returning

Minute   |0        |20       |40       |60       |80       |100
Paver              ##################################################
Truck 1  LL>>>>>>>>UUUU<<<<<<LL>>>>>>>.............UUUU<<<<<<LL>>>>>>
Truck 2    LL>>>>>>>>..UUUU<<<<<<LL>>>>>>>.............UUUU<<<<<<LL>>
Truck 3      LL>>>>>>>>....UUUU<<<<<<LL>>>>>>>.............UUUU<<<<<<
Truck 4        LL>>>>>>>>......UUUU<<<<<<LL>>>>>>>.............UUUU<<
Truck 5          LL>>>>>>>>........UUUU<<<<<<LL>>>>>>>.............UU
Truck 6            LL>>>>>>>>..........UUUU<<<<<<LL>>>>>>>...........
Truck 7              LL>>>>>>>>............UUUU<<<<<<LL>>>>>>>.......
Truck 8                LL>>>>>>>>..............UUUU<<<<<<LL>>>>>>>...

Minute   |120      |140      |160      |180
Paver    ############################
Truck 1  >.............UUUU<<<<<<
Truck 2  >>>>>.............UUUU<<<<<<
Truck 3  LL>>>>>>>.............UUUU<<<<<<
Truck 4  <<<<LL>>>>>>>.............UU<<<<<<
Truck 5  UU<<<<<<
Truck 6  ..UUUU<<<<<<
Truck 7  ......UUUU<<<<<<
Truck 8  ..........UUUU<<<<<<
