# Olive Lot Custody Relay

A TCP line server that follows growers' olives through a mill's crusher, malaxer and decanter.
