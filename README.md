# incremental

An incremental query engine for Stet programs. It remembers the answers to your queries, tracks what
each one reads, and after an input changes, reruns only those that it has to.
