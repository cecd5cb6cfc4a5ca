# A telephone network for old modems

A TCP server on which each connection behaves like a Hayes modem with its own telephone number.
