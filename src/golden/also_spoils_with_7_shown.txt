No fleet within the limit of 3 trucks keeps the paver moving.
- There are too few trucks. A round trip takes 39 minutes, and a load lasts the
  paver 8 minutes, so this job needs at least 5 trucks.
- Loads also spoil in the queue. Even with 5 trucks, 20 tons are rejected, and
  the paver stops. Raise the limit to see whether a larger fleet works.
The paver is stopped for the least time with 3 trucks.

Trucks  Paver           Stopped  Rejected  Longest wait  Finish
                          (min)    (tons)         (min)   (min)
     1  stops 19 times   589.00      0.00          0.00  764.00
     2  stops 9 times    207.00      0.00          4.00  382.00
     3  stops 6 times     90.00      0.00          8.00  265.00

With 7 trucks, the paver keeps moving. It starts at minute 19 and finishes at
minute 175.
  Laid       390.00  tons
  Rejected    80.00  tons
  Left over   10.00  tons
  Loaded     480.00  tons, in 24 loads

Timeline, at 2 minutes to a column
Paver:  # laying   ! stopped
Trucks: L loading  > hauling  . queuing  U unloading  X rejected  < returning

Minute   |0        |20       |40       |60       |80       |100
Paver              ##################################################
Truck 1  LL>>>>>>>>UUUU<<<<<<LL>>>>>>>.UUUU<<<<<<LL>>>>>>>.....UUUU<<
Truck 2    LL>>>>>>>>..UUUU<<<<<<LL>>>>>>>.UUUU<<<<<<LL>>>>>>>.....UU
Truck 3      LL>>>>>>>>....UUUU<<<<<<LL>>>>>>>.UUUU<<<<<<LL>>>>>>>...
Truck 4        LL>>>>>>>>......X<<<<<  LL>>>>>>>...UUUU<<<<<<LL>>>>>>
Truck 5          LL>>>>>>>>....UUUU<<<<<<LL>>>>>>>.....UUUU<<<<<<LL>>
Truck 6            LL>>>>>>>>......X<<<<<  LL>>>>>>>.......X<<<<<  LL
Truck 7              LL>>>>>>>>....UUUU<<<<<<LL>>>>>>>.....UUUU<<<<<<

Minute   |120      |140      |160      |180
Paver    ############################
Truck 1  <<<<LL>>>>>>>.....UUUU<<<<<<
Truck 2  UU<<<<<<LL>>>>>>>.....UUUU<<<<<<
Truck 3  ..UUUU<<<<<<  LL>>>>>>>...UU<<<<<<
Truck 4  >.....UUUU<<<<<<
Truck 5  >>>>>.....UUUU<<<<<<
Truck 6  >>>>>>>.......X<<<<<
Truck 7  LL>>>>>>>.....UUUU<<<<<<
