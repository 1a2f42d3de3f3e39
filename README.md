# Reclaim What-If Service

An HTTP service for trying memory-reclaim watermarks on recorded page accesses. See SPEC.md.
