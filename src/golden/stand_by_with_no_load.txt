The smallest fleet that keeps the paver moving with 5 minutes to spare is 3
trucks.
Book 5 trucks. That's 2 extra, and it also keeps the paver moving.
Loads are paced 8 minutes apart. The first is held for 5 minutes.

Trucks  Paver          Stopped  Rejected  Shortest wait  Longest wait  Finish
                         (min)    (tons)          (min)         (min)   (min)
     1  stops 2 times    62.00      0.00           0.00          5.00  110.00
     2  stops once       23.00      0.00           0.00          5.00   71.00
     3  keeps moving      0.00      0.00           5.00          5.00   48.00

With 5 trucks, the paver keeps moving. It starts at minute 24 and finishes at
minute 48.
  Laid       60.00  tons
  Rejected    0.00  tons
  Left over   0.00  tons
  Loaded     60.00  tons, in 3 loads

Call-out sheet, for paving from 07:00
Truck  Loads  At plant  Back
    1      1  06:36     07:20
    2      1  06:44     07:28
    3      1  06:52     07:36
Trucks 4 to 5 stand by from 06:36, to take any missing truck's turn.

Timeline, at 1 minute to a column
Paver:  # laying   ! stopped
Trucks: L loading  > hauling  . queuing  U unloading  X rejected  < returning

Minute   |0        |10       |20       |30       |40       |50
Paver                            ########################
Truck 1  LLLL>>>>>>>>>>>>>>>.....UUUUUUUU<<<<<<<<<<<<
Truck 2          LLLL>>>>>>>>>>>>>>>.....UUUUUUUU<<<<<<<<<<<<
Truck 3                  LLLL>>>>>>>>>>>>>>>.....UUUUUUUU<<<<<<<<<<<<
