// Plans a route together with how much to buy at each stop, when prices differ, the tank is limited
// and only so many stops are allowed.

pub module

import ./errors
import ./network as networks

pub type Amount = networks.Amount
pub type Network = networks.Network
pub type Road = networks.Road
pub type Station = networks.Station
pub type InvalidInput = errors.InvalidInput
