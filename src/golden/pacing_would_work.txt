No fleet within the limit of 10 trucks keeps the paver moving.
- Loads spoil in the queue. It takes 5 trucks to supply the paver, but from
  there up to the limit, loads wait so long that they're rejected, and the paver
  runs out of mix.
The paver is stopped for the least time with 9 trucks.
With "dispatch: paced", 5 trucks would keep the paver moving.

Trucks  Paver           Stopped  Rejected  Longest wait  Finish
                          (min)    (tons)         (min)   (min)
     1  stops 19 times   589.00      0.00          0.00  764.00
     2  stops 19 times   589.00    380.00          4.00  764.00
     3  stops 10 times   226.00    200.00          4.00  401.00
     4  stops 10 times   226.00    380.00          4.00  401.00
     5  stops 7 times    109.00    260.00          4.00  284.00
     6  stops 7 times     82.00    340.00          4.00  257.00
     7  stops 5 times     39.00    280.00          4.00  214.00
     8  stops 5 times     39.00    360.00          4.00  214.00
     9  stops once         3.00    280.00          5.00  178.00
    10  stops once         3.00    340.00          4.00  178.00

With 9 trucks, the paver stops once, for 3 minutes in all. It starts at minute
19 and finishes at minute 178.
  Laid       390.00  tons
  Rejected   280.00  tons
  Left over   10.00  tons
  Loaded     680.00  tons, in 34 loads

Timeline, at 2 minutes to a column
Paver:  # laying   ! stopped
Trucks: L loading  > hauling  . queuing  U unloading  X rejected  < returning

Minute   |0        |20       |40       |60       |80       |100
Paver              ##################################################
Truck 1  LL>>>>>>>>UUUU<<<<<<LL>>>>>>>.UUUU<<<<<<LL>>>>>>>.UUUU<<<<<<
Truck 2    LL>>>>>>>>..X<<<<<  LL>>>>>>>...X<<<<<  LL>>>>>>>...X<<<<<
Truck 3      LL>>>>>>>>UUUU<<<<<<LL>>>>>>>.UUUU<<<<<<LL>>>>>>>.UUUU<<
Truck 4        LL>>>>>>>>..X<<<<<  LL>>>>>>>...X<<<<<  LL>>>>>>>...X<
Truck 5          LL>>>>>>>>UUUU<<<<<<LL>>>>>>>.UUUU<<<<<<LL>>>>>>>.UU
Truck 6            LL>>>>>>>>..X<<<<<  LL>>>>>>>...X<<<<<  LL>>>>>>>.
Truck 7              LL>>>>>>>>UUUU<<<<<<LL>>>>>>>.UUUU<<<<<<LL>>>>>>
Truck 8                LL>>>>>>>>..X<<<<<  LL>>>>>>>...X<<<<<  LL>>>>
Truck 9                  LL>>>>>>>>UUUU<<<<<<LL>>>>>>>.UUUU<<<<<<LL>>

Minute   |120      |140      |160      |180
Paver    ######################!######
Truck 1  LL>>>>>>>.UUUU<<<<<<
Truck 2    LL>>>>>>>...X<<<<<
Truck 3  <<<<LL>>>>>>>.UUUU<<<<<<
Truck 4  <<<<  LL>>>>>>>...X<<<<<
Truck 5  UU<<<<<<LL>>>>>>>.UUUU<<<<<<
Truck 6  ..X<<<<<      LL>>>>>>>UUUU<<<<<<
Truck 7  >.UUUU<<<<<<      LL>>>>>>>UU<<<<<<
Truck 8  >>>...X<<<<<
Truck 9  >>>>>.UUUU<<<<<<
