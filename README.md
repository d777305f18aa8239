# fillup
A Stet package that plans a route together with how much to buy at each stop, when prices differ, the tank is limited and only so many stops are allowed.
