No fleet within the limit of 10 trucks keeps the paver moving with 25.01 minutes
to spare.
- The mix can't wait. The first load would be held for 25.01 minutes, and would
  outlast the cooling table. So it isn't held.
The paver is stopped for the least time with 5 trucks.
Loads are paced 8 minutes apart.

Trucks  Paver          Stopped  Rejected  Shortest wait  Longest wait  Finish
                         (min)    (tons)          (min)         (min)   (min)
     1  stops 4 times   124.00      0.00           0.00          0.00  183.00
     2  stops 2 times    46.00      0.00           0.00          0.00  105.00
     3  stops once       15.00      0.00           0.00          0.00   74.00
     4  stops once        7.00      0.00           0.00          0.00   66.00
     5  keeps moving      0.00      0.00           0.00          0.00   59.00
Any larger fleet does just the same as 5 trucks.

With 5 trucks, the paver keeps moving. It starts at minute 19 and finishes at
minute 59.
  Laid       100.00  tons
  Rejected     0.00  tons
  Left over    0.00  tons
  Loaded     100.00  tons, in 5 loads

Timeline, at 1 minute to a column
Paver:  # laying   ! stopped
Trucks: L loading  > hauling  . queuing  U unloading  X rejected  < returning

Minute   |0        |10       |20       |30       |40       |50
Paver                       ########################################
Truck 1  LLLL>>>>>>>>>>>>>>>UUUUUUUU<<<<<<<<<<<<
Truck 2          LLLL>>>>>>>>>>>>>>>UUUUUUUU<<<<<<<<<<<<
Truck 3                  LLLL>>>>>>>>>>>>>>>UUUUUUUU<<<<<<<<<<<<
Truck 4                          LLLL>>>>>>>>>>>>>>>UUUUUUUU<<<<<<<<<
Truck 5                                  LLLL>>>>>>>>>>>>>>>UUUUUUUU<

Minute   |60       |70
Paver
Truck 1
Truck 2
Truck 3
Truck 4  <<<
Truck 5  <<<<<<<<<<<
