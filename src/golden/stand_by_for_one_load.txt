The smallest fleet that keeps the paver moving is 1 truck.
Book 2 trucks. That's 1 extra, and it also keeps the paver moving.

Trucks  Paver         Stopped  Rejected  Longest wait  Finish
                        (min)    (tons)         (min)   (min)
     1  keeps moving     0.00      0.00          0.00   50.00

With 2 trucks, the paver keeps moving. It starts at minute 45 and finishes at
minute 50.
  Laid       12.50  tons
  Rejected    0.00  tons
  Left over   7.50  tons
  Loaded     20.00  tons, in 1 load

Call-out sheet, for paving from 00:30
Truck  Loads  At plant        Back
    1      1  23:45 (day -1)  00:47
Truck 2 stands by from 23:45 (day -1), to take any missing truck's turn.

Timeline, at 1 minute to a column
Paver:  # laying   ! stopped
Trucks: L loading  > hauling  . queuing  U unloading  X rejected  < returning

Minute   |0        |10       |20       |30       |40       |50
Paver                                                 #####
Truck 1  LLLLLLLLLLLLLLLLLLLLLLLLLLLLLL>>>>>>>>>>>>>>>UUUUU<<<<<<<<<<

Minute   |60
Paver
Truck 1  <<
