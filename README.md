# Threads for Repeating Signals

An HTTP board that links planet hunters' posts when their reported dips in starlight share a rhythm, even at half or double the period.
