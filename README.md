# Bargaining for Cluster Time
A TCP server that answers a request for cluster time with counteroffers.
