The smallest fleet that keeps the paver moving with 5 minutes to spare is 6
trucks.
Book 8 trucks. That's 2 extra, and it also keeps the paver moving.
Loads are paced 8 minutes apart. The first is held for 5 minutes.

Trucks  Paver           Stopped  Rejected  Shortest wait  Longest wait  Finish
                          (min)    (tons)          (min)         (min)   (min)
     1  stops 19 times   589.00      0.00           0.00          5.00  769.00
     2  stops 9 times    207.00      0.00           0.00          5.00  387.00
     3  stops 6 times     90.00      0.00           0.00          5.00  270.00
     4  stops 4 times     28.00      0.00           0.00          5.00  208.00
     5  keeps moving       0.00      0.00           1.00          5.00  180.00
     6  keeps moving       0.00      0.00           5.00          5.00  180.00

With 8 trucks, the paver keeps moving. It starts at minute 24 and finishes at
minute 180.
  Laid       390.00  tons
  Rejected     0.00  tons
  Left over   10.00  tons
  Loaded     400.00  tons, in 20 loads

Call-out sheet, for paving from 07:00
Truck  Loads  At plant  Back
    1      3  06:36     09:28
    2      3  06:44     09:36
    3      3  06:52     09:44
    4      3  07:00     09:48
    5      2  07:08     08:56
    6      2  07:16     09:04
    7      2  06:36     09:12
    8      2  06:36     09:20
Trucks 7 to 8 stand by from 06:36, to take any missing truck's turn.

Timeline, at 2 minutes to a column
Paver:  # laying   ! stopped
Trucks: L loading  > hauling  . queuing  U unloading  X rejected  < returning

Minute   |0        |20       |40       |60       |80       |100
Paver                ################################################
Truck 1  LL>>>>>>>>..UUUU<<<<<<          LL>>>>>>>>..UUUU<<<<<<
Truck 2      LL>>>>>>>>..UUUU<<<<<<          LL>>>>>>>>..UUUU<<<<<<
Truck 3          LL>>>>>>>>..UUUU<<<<<<          LL>>>>>>>>..UUUU<<<<
Truck 4              LL>>>>>>>>..UUUU<<<<<<          LL>>>>>>>>..UUUU
Truck 5                  LL>>>>>>>>..UUUU<<<<<<          LL>>>>>>>>..
Truck 6                      LL>>>>>>>>..UUUU<<<<<<          LL>>>>>>
Truck 7                          LL>>>>>>>>..UUUU<<<<<<          LL>>
Truck 8                              LL>>>>>>>>..UUUU<<<<<<

Minute   |120      |140      |160      |180
Paver    ##############################
Truck 1      LL>>>>>>>>..UUUU<<<<<<
Truck 2          LL>>>>>>>>..UUUU<<<<<<
Truck 3  <<          LL>>>>>>>>..UUUU<<<<<<
Truck 4  <<<<<<          LL>>>>>>>>..UU<<<<<<
Truck 5  UUUU<<<<<<
Truck 6  >>..UUUU<<<<<<
Truck 7  >>>>>>..UUUU<<<<<<
Truck 8  LL>>>>>>>>..UUUU<<<<<<
