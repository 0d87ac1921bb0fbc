# Predict The Pointer Board

A TCP server that mirrors a teacher's box-and-arrow diagram, takes students' predictions of the next step, and groups those that have the same structure.
