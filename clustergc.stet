// A tracing collector for objects that are spread over the nodes of a cluster.

pub module
