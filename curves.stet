// Arrival and service curves, which give the exact worst-case delay and backlog of anything that
// flows through a chain of servers.

pub module
