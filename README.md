# Battery backup runtime oracle

A TCP server that collects load samples, and says how long the backup batteries would carry the load.
