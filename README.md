# Statement archive

An HTTP service that keeps bank statements, and stores each as its differences from a similar one.
