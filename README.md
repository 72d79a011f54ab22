# Furniture container loading

A TCP server that fits cartons into shipping containers. It speaks JSON, one message to a line.
