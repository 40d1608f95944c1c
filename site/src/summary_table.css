.deadlocks { display: block; white-space: pre-line }
