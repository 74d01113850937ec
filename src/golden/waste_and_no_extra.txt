The smallest fleet that keeps the paver moving is 6 trucks.
But 20 tons outlast the cooling table in its queue, and are rejected.
Book no extra trucks. With 7 trucks, the paver would stop.

Note: some loads were rejected only because they were older than the cooling
table, which ends at 28 minutes. A longer table may change these results.

Trucks  Paver             Stopped  Rejected  Longest wait    Finish
                            (min)    (tons)         (min)     (min)
     1  stops 119 times  3,689.00      0.00          0.00  4,668.00
     2  stops 59 times   1,357.00      0.00          4.00  2,336.00
     3  stops 39 times     585.00      0.00          8.00  1,564.00
     4  stops 29 times     203.00      0.00         12.00  1,182.00
     5  stops once           7.00     20.00         16.00    986.00
     6  keeps moving         0.00     20.00         16.00    979.00

With 6 trucks, the paver keeps moving. It starts at minute 19 and finishes at
minute 979.
  Laid       2,400.00  tons
  Rejected      20.00  tons
  Left over      0.00  tons
  Loaded     2,420.00  tons, in 121 loads

Timeline, at 10 minutes to a column
Paver:  # laying   ! stopped
Trucks: L loading  > hauling  . queuing  U unloading  X rejected  < returning

Minute   |0        |100      |200      |300      |400      |500
Paver      ##########################################################
Truck 1  >>U<>>U<>>.U<>>.<<>.U<L>.U<L>.U<>>.U<>>.<<>.U<L>.U<L>.U<>>.U
Truck 2  L>.U<>>U<>>.<<>.U<L>.U<L>.U<>>.U<>>.<<>.U<L>.U<L>.U<>>.U<>>.
Truck 3   >>.<<>.<<>.U<L>.U<L>.U<>>.U<>>.<<>.U<L>.U<L>.U<>>.U<>>.<<>.
Truck 4   L>.U<L>U<L>.U<L>.U<>>.U<>>.<<>.U<L>.U<L>.U<>>.U<>>.<<>.U<L>
Truck 5    >>.X >>U<L>.U<>>.U<>>.<<>.U<L>.U<L>.U<>>.U<>>.<<>.U<L>.U<L
Truck 6    >>.U<L>.U<>>.U<>>.<<>.U<L>.U<L>.U<>>.U<>>.<<>.U<L>.U<L>.U<

Minute   |600      |700      |800      |900      |1000
Paver    ######################################
Truck 1  <>>.<<>.U<L>.U<L>.U<>>.U<>>.<<>.U<L>.U<
Truck 2  <<>.U<L>.U<L>.U<>>.U<>>.<<>.U<L>.U<
Truck 3  U<L>.U<L>.U<>>.U<>>.<<>.U<L>.U<L>.U<
Truck 4  .U<L>.U<>>.U<>>.<<>.U<L>.U<L>.U<>>.U<
Truck 5  >.U<>>.U<>>.<<>.U<L>.U<L>.U<>>.U<>>.<<
Truck 6  >>.U<>>.<<>.U<L>.U<L>.U<>>.U<>>.<<>.U<
