# Sample Pooling Design Planner

An HTTP service that plans how a screening lab pools its tubes, and decodes the pools' results.
