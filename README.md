# Storm Loss Window Console

A TCP console that groups timed storm losses into contract events and passes them through layers of reinsurance.
