No fleet within the limit of 4 trucks keeps the paver moving.
- There are too few trucks. A round trip takes 39 minutes, and a load lasts the
  paver 8 minutes, so this job needs at least 5 trucks.
- Loads also spoil in the queue. Even with 5 trucks, 260 tons are rejected, and
  the paver stops. Raise the limit to see whether a larger fleet works.
The paver is stopped for the least time with 3 trucks.

Trucks  Paver           Stopped  Rejected  Longest wait  Finish
                          (min)    (tons)         (min)   (min)
     1  stops 19 times   589.00      0.00          0.00  764.00
     2  stops 19 times   589.00    380.00          4.00  764.00
     3  stops 10 times   226.00    200.00          4.00  401.00
     4  stops 10 times   226.00    380.00          4.00  401.00

With 3 trucks, the paver stops 10 times, for 226 minutes in all. It starts at
minute 19 and finishes at minute 401.
  Laid       390.00  tons
  Rejected   200.00  tons
  Left over   10.00  tons
  Loaded     600.00  tons, in 30 loads

Timeline, at 5 minutes to a column
Paver:  # laying   ! stopped
Trucks: L loading  > hauling  . queuing  U unloading  X rejected  < returning

Minute   |0        |50       |100      |150      |200      |250
Paver        ###!!!!!###!!!!####!!!!###!!!!!###!!!!!###!!!!!###!!!!##
Truck 1  L>>>U<<<L>>>U<<<>>>UU<<L>>>UU<<L>>>UU<<L>>>U<<<L>>>U<<<>>>UU
Truck 2   L>>>X<< >>>.X<<L>>>.X< L>>>.X< L>>>.X< L>>>X<< >>>.X<<L>>>.
Truck 3    >>>UU<<L>>>UU<<L>>>UU<<L>>>U<<<L>>>U<<<>>>UU<<L>>>UU<<L>>>

Minute   |300      |350      |400
Paver    ##!!!!###!!!!!##!!!#
Truck 1  <<L>>>UU<<L>>>UU<<
Truck 2  X< L>>>.X< L>>>.X<
Truck 3  UU<<L>>>U<<<    >>>U<<<
