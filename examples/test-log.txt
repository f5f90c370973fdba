Test 1 on 2027-03-01: failed

Product  Bottleneck  Agreed  Restated  Measured  Customer delay  Maker delay
door     weld          60 s      60 s      75 s             0 s         15 s

Product  Slow station  Over by  Limits the line
door     load             14 s  no
door     weld             15 s  yes

Product  Station  Time  Cycles  Customer stops  From test
door     load     64 s       2             4 s          1
door     weld     75 s       2             0 s          1

Parts an hour: 60.00 agreed, 60.00 restated, 48.00 measured
Maker's shortfall: 20%
Money: deduct 200,000.00

Test 2 on 2027-03-02: failed

Product  Bottleneck  Agreed  Restated  Measured  Customer delay  Maker delay
door     load          60 s      60 s      64 s             0 s          4 s

Product  Slow station  Over by  Limits the line
door     load             14 s  yes

Product  Station  Time  Cycles  Customer stops  From test
door     load     64 s       2             4 s          1
door     weld     60 s       3           300 s          2

Parts an hour: 60.00 agreed, 60.00 restated, 56.25 measured
Maker's shortfall: 6.25%
Money: give back 137,500.00 to the holdback

The line isn't accepted yet.

Released                   0.00
Deducted              62,500.00
Still held           137,500.00
Original holdback    200,000.00
Agreed price       2,000,000.00
Adjusted price     1,937,500.00
