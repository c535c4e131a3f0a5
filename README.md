# Terminal walking directions

A TCP server for airport kiosks. It lists the shops that a traveler can visit on the way to a gate.
