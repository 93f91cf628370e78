# coresets
Sets of processor cores for a kernel, and quick ways to choose among them.
