No fleet within the limit of 5 trucks keeps the paver moving with 5 minutes to
spare.
- There are too few trucks. A round trip takes 44 minutes, and a load lasts the
  paver 8 minutes, so this job needs at least 6 trucks.
The paver is stopped for the least time with 5 trucks.
Loads are paced 8 minutes apart. The first is held for 5 minutes.

Trucks  Paver           Stopped  Rejected  Shortest wait  Longest wait  Finish
                          (min)    (tons)          (min)         (min)   (min)
     1  stops 19 times   589.00      0.00           0.00          5.00  769.00
     2  stops 9 times    207.00      0.00           0.00          5.00  387.00
     3  stops 6 times     90.00      0.00           0.00          5.00  270.00
     4  stops 4 times     28.00      0.00           0.00          5.00  208.00
     5  keeps moving       0.00      0.00           1.00          5.00  180.00

With 5 trucks, the paver keeps moving. It starts at minute 24 and finishes at
minute 180.
  Laid       390.00  tons
  Rejected     0.00  tons
  Left over   10.00  tons
  Loaded     400.00  tons, in 20 loads

Timeline, at 2 minutes to a column
Paver:  # laying   ! stopped
Trucks: L loading  > hauling  . queuing  U unloading  X rejected  < returning

Minute   |0        |20       |40       |60       |80       |100
Paver                ################################################
Truck 1  LL>>>>>>>>..UUUU<<<<<<LL>>>>>>>>UUUU<<<<<<LL>>>>>>>>UUUU<<<<
Truck 2      LL>>>>>>>>..UUUU<<<<<<LL>>>>>>>>UUUU<<<<<<LL>>>>>>>>UUUU
Truck 3          LL>>>>>>>>..UUUU<<<<<<LL>>>>>>>>UUUU<<<<<<LL>>>>>>>>
Truck 4              LL>>>>>>>>..UUUU<<<<<<LL>>>>>>>>UUUU<<<<<<LL>>>>
Truck 5                  LL>>>>>>>>..UUUU<<<<<<LL>>>>>>>>UUUU<<<<<<LL

Minute   |120      |140      |160      |180
Paver    ##############################
Truck 1  <<LL>>>>>>>>UUUU<<<<<<
Truck 2  <<<<<<LL>>>>>>>>UUUU<<<<<<
Truck 3  UUUU<<<<<<LL>>>>>>>>UUUU<<<<<<
Truck 4  >>>>UUUU<<<<<<LL>>>>>>>>UUUU<<<<<<
Truck 5  >>>>>>>>UUUU<<<<<<LL>>>>>>>>UU<<<<<<
