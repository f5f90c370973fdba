Test 1 on 2027-03-01: failed

Product  Bottleneck  Agreed  Restated  Measured  Customer delay  Maker delay
door     weld          50 s      60 s      70 s            10 s         10 s
hood     inspect       90 s      90 s      90 s             0 s          0 s

Product  Slow station  Over by  Limits the line
door     load            6.5 s  no
door     weld             10 s  yes

Change                  Counted
CO-1 thicker door skin  yes
CO-2 second hood scan   no, rejected

Parts an hour: 60.00 agreed, 53.33 restated, 48.00 measured
Maker's shortfall: 10%
Money: deduct 90,000.00

Test 2 on 2027-04-12: passed

Product  Bottleneck  Agreed  Restated  Measured  Customer delay  Maker delay
door     weld          50 s      60 s      60 s            10 s          0 s
hood     inspect       90 s      90 s      90 s             0 s          0 s

Change                  Counted
CO-1 thicker door skin  yes
CO-2 second hood scan   no, rejected

Parts an hour: 60.00 agreed, 53.33 restated, 53.33 measured
Maker's shortfall: 0%
Money: give back 90,000.00 to the holdback, then release 200,000.00 to the maker

The line is accepted.

Released             200,000.00
Deducted                   0.00
Still held                 0.00
Original holdback    200,000.00
Agreed price       2,000,000.00
Adjusted price     2,000,000.00
