# Idle Analysis Machine Sweeper

An HTTP service that tells data scientists' rented machines when to sleep.
