# corefit

Measures the threads of a running Linux process, and assigns them to processors.
