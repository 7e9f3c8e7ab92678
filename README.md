# Submitter Consultation Clocks

A TCP server that keeps the legal deadlines of a public records office's information requests.
