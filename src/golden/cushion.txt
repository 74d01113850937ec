The smallest fleet that keeps the paver moving with 5 minutes to spare is 7
trucks.
Loads are paced 6.67 minutes apart. The first is held for 5 minutes.

Trucks  Paver           Stopped  Rejected  Shortest wait  Longest wait  Finish
                          (min)    (tons)          (min)         (min)   (min)
     1  stops 12 times   372.00      0.00           0.00          5.00  479.33
     2  stops 6 times    146.00      0.00           0.00          5.00  253.33
     3  stops 4 times     70.67      0.00           0.00          5.00  178.00
     4  stops 3 times     33.00      0.00           0.00          5.00  140.33
     5  stops 2 times      8.67      0.00           0.00          5.00  116.00
     6  keeps moving       0.00      0.00           2.33          5.00  107.33
     7  keeps moving       0.00      0.00           5.00          5.00  107.33

With 7 trucks, the paver keeps moving. It starts at minute 24 and finishes at
minute 107.33.
  Laid       250.00  tons
  Rejected     0.00  tons
  Left over   10.00  tons
  Loaded     260.00  tons, in 13 loads

Call-out sheet, for paving from 23:00
Truck  Loads  At plant  Back
    1      2  22:36     00:06 (day +1)
    2      2  22:42     00:12 (day +1)
    3      2  22:49     00:19 (day +1)
    4      2  22:56     00:26 (day +1)
    5      2  23:02     00:32 (day +1)
    6      2  23:09     00:36 (day +1)
    7      1  23:16     23:59

Timeline, at 1 minute to a column
Paver:  # laying   ! stopped
Trucks: L loading  > hauling  . queuing  U unloading  X rejected  < returning

Minute   |0        |10       |20       |30       |40       |50
Paver                            ####################################
Truck 1  LLLL>>>>>>>>>>>>>>>.....UUUUUUU<<<<<<<<<<<<    LLLL>>>>>>>>>
Truck 2         LLLL>>>>>>>>>>>>>>>.....UUUUUU<<<<<<<<<<<<    LLLL>>>
Truck 3               LLLL>>>>>>>>>>>>>>>.....UUUUUUU<<<<<<<<<<<<
Truck 4                      LLLL>>>>>>>>>>>>>>>.....UUUUUUU<<<<<<<<<
Truck 5                             LLLL>>>>>>>>>>>>>>>.....UUUUUU<<<
Truck 6                                   LLLL>>>>>>>>>>>>>>>.....UUU
Truck 7                                          LLLL>>>>>>>>>>>>>>>.

Minute   |60       |70       |80       |90       |100      |110
Paver    ###############################################
Truck 1  >>>>>>.....UUUUUU<<<<<<<<<<<<
Truck 2  >>>>>>>>>>>>.....UUUUUUU<<<<<<<<<<<<
Truck 3  LLLL>>>>>>>>>>>>>>>.....UUUUUUU<<<<<<<<<<<<
Truck 4  <<<    LLLL>>>>>>>>>>>>>>>.....UUUUUU<<<<<<<<<<<<
Truck 5  <<<<<<<<<    LLLL>>>>>>>>>>>>>>>.....UUUUUUU<<<<<<<<<<<<
Truck 6  UUUU<<<<<<<<<<<<    LLLL>>>>>>>>>>>>>>>.....UUU<<<<<<<<<<<<
Truck 7  ....UUUUUUU<<<<<<<<<<<<

Load  Truck  Loaded  Arrives    Turn  Leaves    Back  Degrees  Tons laid
   1      1    4.00    19.00   24.00   30.67   42.67   143.00      20.00
   2      2   10.67    25.67   30.67   37.33   49.33   143.00      20.00
   3      3   17.33    32.33   37.33   44.00   56.00   143.00      20.00
   4      4   24.00    39.00   44.00   50.67   62.67   143.00      20.00
   5      5   30.67    45.67   50.67   57.33   69.33   143.00      20.00
   6      6   37.33    52.33   57.33   64.00   76.00   143.00      20.00
   7      7   44.00    59.00   64.00   70.67   82.67   143.00      20.00
   8      1   50.67    65.67   70.67   77.33   89.33   143.00      20.00
   9      2   57.33    72.33   77.33   84.00   96.00   143.00      20.00
  10      3   64.00    79.00   84.00   90.67  102.67   143.00      20.00
  11      4   70.67    85.67   90.67   97.33  109.33   143.00      20.00
  12      5   77.33    92.33   97.33  104.00  116.00   143.00      20.00
  13      6   84.00    99.00  104.00  107.33  119.33   143.00      10.00
