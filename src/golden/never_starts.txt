No fleet within the limit of 10 trucks keeps the paver moving.
- The mix is down to 112 degrees or less by the time that it arrives, which is
  below the laying temperature of 130. Every load is rejected.
- The haul takes 95 minutes, but the cooling table ends at 90 minutes. Every
  load is rejected.

Trucks  Paver         Stopped  Rejected  Longest wait  Finish
                        (min)    (tons)         (min)   (min)
     1  never starts     0.00     60.00          0.00       -
     2  never starts     0.00     60.00          0.00       -
     3  never starts     0.00     60.00          0.00       -
Any larger fleet does just the same as 3 trucks.

With 1 truck, the paver never starts.
  Laid        0.00  tons
  Rejected   60.00  tons
  Left over   0.00  tons
  Loaded     60.00  tons, in 3 loads

Timeline, at 2 minutes to a column
Paver:  # laying   ! stopped
Trucks: L loading  > hauling  . queuing  U unloading  X rejected  < returning

Minute   |0        |20       |40       |60       |80       |100
Paver
Truck 1  LL>>>>>>>>>>>>>>>>>>>>>>>>>>>>>>>>>>>>>>>>>>>>>>>>X<<<<<LL>>

Minute   |120      |140      |160      |180      |200      |220
Paver
Truck 1  >>>>>>>>>>>>>>>>>>>>>>>>>>>>>>>>>>>>>>>>>>>>>X<<<<<LL>>>>>>>

Minute   |240      |260      |280      |300      |320
Paver
Truck 1  >>>>>>>>>>>>>>>>>>>>>>>>>>>>>>>>>>>>>>>>>X<<<<<

Load  Truck  Loaded  Arrives    Turn  Leaves    Back  Degrees  Tons laid
   1      1    4.00    99.00   99.00   99.00  111.00  unknown   rejected
   2      1  115.00   210.00  210.00  210.00  222.00  unknown   rejected
   3      1  226.00   321.00  321.00  321.00  333.00  unknown   rejected
