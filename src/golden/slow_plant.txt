No fleet within the limit of 10,000,000,000,000,000 trucks keeps the paver moving.
- The plant is too slow. It takes 8.1 minutes to fill a truck, and the paver
  lays that load in 8 minutes. More trucks can't help.
The paver is stopped for the least time with 6 trucks.
With "dispatch: paced", 6 trucks would keep the paver moving.

Trucks  Paver           Stopped  Rejected  Longest wait  Finish
                          (min)    (tons)         (min)   (min)
     1  stops 19 times   666.90      0.00          0.00  846.00
     2  stops 19 times   244.00      0.00          0.00  423.10
     3  stops 19 times   114.70      0.00          0.00  293.80
     4  stops 19 times    44.70      0.00          0.00  223.80
     5  stops 19 times     9.70      0.00          0.00  188.80
     6  stops 19 times     1.90      0.00          0.00  181.00
Any larger fleet does just the same as 6 trucks.

With 6 trucks, the paver stops 19 times, for 1.9 minutes in all. It starts at
minute 23.1 and finishes at minute 181.
  Laid       390.00  tons
  Rejected     0.00  tons
  Left over   10.00  tons
  Loaded     400.00  tons, in 20 loads

Timeline, at 2 minutes to a column
Paver:  # laying   ! stopped
Trucks: L loading  > hauling  . queuing  U unloading  X rejected  < returning

Minute   |0        |20       |40       |60       |80       |100
Paver                ####!###!###!###!###!###!###!###!###!###!###!###
Truck 1  LLLL>>>>>>>>UUUU<<<<<<  LLLL>>>>>>>>UUUU<<<<<<   LLLL>>>>>>>
Truck 2      LLLL>>>>>>>>UUUU<<<<<<  LLLL>>>>>>>>UUUU<<<<<<   LLLL>>>
Truck 3          LLLL>>>>>>>>UUUU<<<<<<  LLLL>>>>>>>>UUUU<<<<<<   LLL
Truck 4              LLLL>>>>>>>>UUUU<<<<<<  LLLLL>>>>>>>UUUU<<<<<<
Truck 5                  LLLL>>>>>>>>UUUU<<<<<<   LLLL>>>>>>>UUUU<<<<
Truck 6                      LLLL>>>>>>>>UUUU<<<<<<   LLLL>>>>>>>UUUU

Minute   |120      |140      |160      |180
Paver    !###!###!###!###!###!###!###!##
Truck 1  UUUU<<<<<<   LLLL>>>>>>>UUUU<<<<<<
Truck 2  >>>>UUUU<<<<<<   LLLL>>>>>>>>UU<<<<<<
Truck 3  L>>>>>>>UUUU<<<<<<
Truck 4   LLLL>>>>>>>UUUU<<<<<<
Truck 5  <<   LLLL>>>>>>>UUUU<<<<<<
Truck 6  <<<<<<   LLLL>>>>>>>UUUU<<<<<<
